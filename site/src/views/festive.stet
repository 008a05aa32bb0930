// What a working window earns: its lights come on, and people stop to look.

pub view Lights(are_on: Bool) {
  <div class="lights" class.on={are_on} aria-hidden="true">
    for _ in 0..24 { <span></span> }
  </div>
}

table Hat  | shape: Str {
  top_hat  | "M-22-40h44v-4h-9v-22h-26v22h-9Z"
  bobble   | "M-16-35q0-20 14-20a6 6 0 1 1 4 0q14 0 14 20Z"
  bowler   | "M-22-38h44v-4h-7c0-22-30-22-30 0h-7Z"
  pigtails | "M-12-40a8 8 0 1 0 0 1ZM12-40a8 8 0 1 1 0 1Z"
  cap      | "M-17-35q0-18 18-17t15 12l12 5Z"
}

pub view Crowd(size: Int) {
  <div class="crowd" aria-hidden="true">
    for i in 0..size {
      <svg
        viewBox="-34 -70 68 80"
        preserveAspectRatio="xMidYMax"
        style.height="{66 + i * 19 % 34}cqh"
        style.animation-delay="{i * 370 % 900}ms"
      >
        <circle cy="-32" r="15"/>
        <path d="M-32 10q0-28 32-28t32 28Z"/>
        <path d={Hat.all[i % Hat.all.size].shape}/>
        <path
          d="M-11-18q11 5 22 0M6-16l4 18"
          fill="none"
          stroke="hsl({i * 67} 55% 50%)"
          stroke-width="7"
        />
      </svg>
    }
  </div>
}

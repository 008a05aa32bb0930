// The toys. Each is a little scene in a porthole of radius 50, and depends on nothing but `time`,
// which its sprocket drives. So a sprocket that turns the wrong way plays its scene backward.
import math { tau }
import ../rules/sprocket { Toy }

pub view Scene(toy: Toy, time: F64) {
  <g class="scene upright" data-toy={toy.name} clip-path="url(#porthole)">
    match toy {
      :drummer => <Drummer time={time}/>
      :teapot => <Teapot time={time}/>
      :train => <Train time={time}/>
      :hen => <Hen time={time}/>
      :rocket => <Rocket time={time}/>
      :snowman => <Snowman time={time}/>
      :whale => <Whale time={time}/>
      :clock => <OwlClock time={time}/>
    }
  </g>
}

// This climbs from 0 to 1 over and over. With several copies, each is further along than the last.
fn cycle(time: F64, index: Int = 0, of: Int = 1) -> F64 {
  (time + F64(index) / F64(of)).floor_mod(1.0)
}

fn swing(time: F64) -> F64 { (time * tau).sin() }

view Drummer(time: F64) {
  step = swing(time * 1.5 + 0.15)

  <circle r="50" fill="#cfe8f3"/>
  <rect x="-50" y="36" width="100" height="14" fill="#7fb069"/>
  for post in 0..5 {
    <path
      d="M0 37V16l3-4 3 4V37Z"
      fill="#fff"
      transform="translate({55.0 - 115.0 * cycle(time * 0.3, index: post, of: 5)})"
    />
  }
  for side in [-1, 1] {
    <path
      d="M-7 16V37h5"
      fill="none"
      stroke="#23305e"
      stroke-width="6"
      transform="rotate({step * F64(side) * 24.0} -7 16)"
    />
  }
  <rect x="-16" y="-9" width="18" height="28" rx="5" fill="#d23a2e"/>
  <circle cx="-6" cy="-16" r="9" fill="#f7c9a0"/>
  <circle cx="-1" cy="-17" r="1.4" fill="#222"/>
  <path d="M-15-21v-15a9 8 0 0 1 18 0v12l4 3Z" fill="#26222b"/>
  <circle cx="-2" cy="-33" r="2.6" fill="#f0c869"/>
  <rect x="3" y="6" width="25" height="17" rx="2" fill="#fff7e4" stroke="#2f62b5" stroke-width="3"/>
  <path d="M5 20l5-11 5 11 6-11 5 11" fill="none" stroke="#d23a2e" stroke-width="1.5"/>
  for side in [-1, 1] {
    <g transform="rotate({step * F64(side) * 16.0 - 16.0} -7 -2)">
      <path d="M5 1L22 3" stroke="#7a4a21" stroke-width="2.5"/>
      <path d="M-7-2L5 1" stroke="#a82a20" stroke-width="6"/>
    </g>
  }
}

view Teapot(time: F64) {
  depth = 15.0 * cycle(time * 0.25 + 0.5)

  <circle r="50" fill="#fde6d8"/>
  <rect x="-50" y="35" width="100" height="15" fill="#d9777c"/>
  for drop in 0..5 {
    fall = cycle(time, index: drop, of: 5)
    <ellipse cx={18.0 + 5.0 * fall.sqrt()} cy={40.0 * fall - 11.0} rx="2.2" ry="3" fill="#9a5418"/>
  }
  <path d="M11 17h22v14q0 4-4 4H15q-4 0-4-4Z" fill="#fff8"/>
  <rect x="12" y={34.0 - depth} width="20" height={depth} rx="2" fill="#9a5418"/>
  <path
    d="M11 17v14q0 4 4 4h14q4 0 4-4V17M33 21a4.5 4.5 0 0 1 0 9"
    fill="none"
    stroke="#2a7f86"
    stroke-width="2"
  />
  <g transform="translate(-13 -15) rotate({26.0 + 3.0 * swing(time * 0.5)})">
    <path
      d="M-15-7c-16-5-16 16 0 14M14 5q9 0 11-9l4-6"
      fill="none"
      stroke="#2a7f86"
      stroke-width="5"
    />
    <ellipse rx="19" ry="16" fill="#35a0a6"/>
    <path d="M-10-13q10-10 20 0Z" fill="#1f666c"/>
    <circle cy="-20" r="3" fill="#e2a93b"/>
    <path d="M-9 0h0M0 6h0M9 0h0M0-5h0" stroke="#fff" stroke-width="5"/>
  </g>
}

view Train(time: F64) {
  <circle r="50" fill="#9fd3ec"/>
  <rect x="-50" y="28" width="100" height="22" fill="#d9c08c"/>
  for tie in 0..7 {
    <rect
      x={50.0 - 105.0 * cycle(time * 0.35, index: tie, of: 7)}
      y="30"
      width="7"
      height="6"
      fill="#6b4226"
    />
  }
  for puff in 0..4 {
    age = cycle(time * 0.6, index: puff, of: 4)
    <circle
      cx={18.0 - 52.0 * age}
      cy={-20.0 - 19.0 * age.sqrt()}
      r={3.0 + 7.0 * age}
      fill="#fff"
      opacity={1.0 - age * age}
    />
  }
  <path d="M-50 30H50" stroke="#555" stroke-width="2.5"/>
  <path d="M14-2l-3-17h14L22-2ZM26 14l11 12H24Z" fill="#2c2a33"/>
  <rect x="-12" y="-4" width="41" height="21" rx="8" fill="#2c8a55"/>
  <path d="M2-3V16M11-3V16" stroke="#f0c869" stroke-width="2"/>
  <rect x="-31" y="-15" width="22" height="33" fill="#d23a2e"/>
  <rect x="-26" y="-10" width="12" height="11" rx="2" fill="#ffeeb5"/>
  <path d="M-34-16H-6" stroke="#2c2a33" stroke-width="4"/>
  for x in [-20, -1, 17] {
    <g transform="translate({x} 21) rotate({time * 260.0})" stroke="#2c2a33" stroke-width="2">
      <circle r="7.5" fill="#f0c869"/>
      <path d="M-7 0H7M0-7V7"/>
    </g>
  }
}

view Hen(time: F64) {
  <circle r="50" fill="#fdf0b8"/>
  <path d="M-50 42L6 20H50V50H-50Z" fill="#8dba62"/>
  for egg in 0..3 {
    roll = cycle(time * 0.35, index: egg, of: 3)
    <ellipse
      rx="6.5"
      ry="5"
      fill="#fff"
      stroke="#a88d5c"
      transform="translate({10.0 - 60.0 * roll} {12.0 + 24.0 * roll}) rotate({roll * -500.0})"
    />
  }
  <g transform="rotate({5.0 * swing(time * 1.05)} 10 18)">
    <path d="M-8 4L-23-13l10 1-5-11 10 6 1-9L4-6Z" fill="#8a3d1a"/>
    <ellipse cx="9" cy="4" rx="21" ry="17" fill="#cf6a2a"/>
    <path d="M14-28h0M20-30h0M25-27h0M28-10v2" stroke="#dc2f2f" stroke-width="7"/>
    <path d="M29-21l10 4-10 4Z" fill="#f2a413"/>
    <path d="M20-18V0" stroke="#cf6a2a" stroke-width="20"/>
    <circle cx="24" cy="-20" r="1.7" fill="#222"/>
    <path d="M-3 0q9 17 21 1Z" fill="#a04a1c"/>
  </g>
  <path d="M0 21l30-2M3 25l30-1" stroke="#c99a35" stroke-width="4"/>
}

view Rocket(time: F64) {
  <circle r="50" fill="#1d2757"/>
  for star, x in [-38, 22, -20, 40, -29, 31, -14, 16] key star {
    <path
      d="M0-4l1 3 3 1-3 1-1 3-1-3-3-1 3-1Z"
      fill="#ffeeb5"
      transform="translate({x} {110.0 * cycle(time * 0.55, index: star, of: 8) - 55.0})"
    />
  }
  <g transform="translate(0 {75.0 - 150.0 * cycle(time * 0.2 + 0.5)})">
    <path d="M-7 18Q0 {62.0 + 10.0 * swing(time * 5.0)} 7 18Z" fill="#ffa62b"/>
    <path d="M-10 2l-10 12v12l12-9H8l12 9V14L10 2Z" fill="#e2483b"/>
    <path d="M0-38C16-22 14 4 9 19H-9C-14 4-16-22 0-38Z" fill="#f4f1ea"/>
    <path d="M0-38q7 7 9.5 16h-19Q-7-31 0-38Z" fill="#e2483b"/>
    <circle cy="-8" r="6" fill="#7cc6ee" stroke="#56607a" stroke-width="2"/>
  </g>
}

view Snowman(time: F64) {
  <circle r="50" fill="#4f7fb8"/>
  <ellipse cy="48" rx="55" ry="16" fill="#dfeaf7"/>
  <path d="M-12 10L-29 2" stroke="#4a2c14" stroke-width="2.5"/>
  <path
    d="M12 10L30-2M25 1l6 2"
    stroke="#4a2c14"
    stroke-width="2.5"
    transform="rotate({16.0 * swing(time)} 12 10)"
  />
  <circle cy="20" r="18" fill="#fff"/>
  <circle cy="-8" r="13" fill="#fff"/>
  <path d="M-10 3q10 5 20 0M-7 5l-2 12" fill="none" stroke="#d23a2e" stroke-width="5"/>
  <path d="M-15-17v-4h6v-14H9v14h6v4Z" fill="#26222b"/>
  <path d="M-4-11h0M5-11h0M2 16h0M2 25h0" stroke="#26222b" stroke-width="3.2"/>
  <path d="M1-8l13 3L1-3Z" fill="#f28016"/>
  for flake in 0..13 {
    fall = cycle(time * 0.33, index: flake * 5, of: 13)
    <circle
      cx={F64(flake * 7 - 42) + 3.0 * swing(fall * 2.0)}
      cy={104.0 * fall - 52.0}
      r="2.4"
      fill="#eef6ff"
    />
  }
}

view Whale(time: F64) {
  <circle r="50" fill="#e0f4f1"/>
  <g transform="translate(0 {2.0 * swing(time * 0.6)})">
    for drop in 0..10 {
      flight = cycle(time * 0.6, index: drop, of: 10)
      reach = if drop % 2 == 0 { 22.0 } else { -22.0 }
      <circle
        cx={10.0 + reach * flight * flight}
        cy={flight * (75.0 * flight - 98.0) - 6.0}
        r={1.8 + flight * 1.6}
        fill="#3aa3d9"
      />
    }
    <path
      d="M-27 12l-13-15q9-2 12 4 4-7 12-5Z"
      fill="#3f5f9c"
      transform="rotate({12.0 * swing(time)} -27 10)"
    />
    <path d="M36 14C36-12-4-14-14 8Q-21 16-28 3Q-30 32 10 32Q36 32 36 14Z" fill="#4c72b8"/>
    <circle cx="22" cy="8" r="2" fill="#14203a"/>
    <path d="M20 16q7 5 15 0" fill="none" stroke="#14203a" stroke-width="1.5"/>
  </g>
  <path
    d="M-50 24{"q10 9 20 0".repeat(6)}V50H-50Z"
    fill="#3aa3d9"
    opacity="0.9"
    transform="translate({-20.0 * cycle(time)})"
  />
}

view OwlClock(time: F64) {
  <circle r="50" fill="#e5dcf5"/>
  <path d="M-24-42l13 7h22l13-7 1 24q9 20 5 36C25 50-25 50-30 18q-4-16 5-36Z" fill="#84532b"/>
  for x in [-11, 11] {
    <circle cx={x} cy="-24" r="8.5" fill="#fff7e4"/>
    <circle cx={F64(x) + 3.5 * swing(time)} cy="-24" r="3.6" fill="#26222b"/>
  }
  <path d="M-4-19h8L0-12Z" fill="#f2a413"/>
  <g transform="translate(0 13)" stroke="#26222b">
    <circle r="23" fill="#fff7e4" stroke="#e2a93b" stroke-width="2.5"/>
    for hour in 0..12 { <path d="M0-19v2" transform="rotate({hour * 30})"/> }
    <path d="M0 0V-10" stroke-width="3.5" transform="rotate({time * 15.0 - 55.0})"/>
    <path
      class="minute-hand"
      d="M0 0V-17"
      stroke="#d23a2e"
      stroke-width="2.5"
      transform="rotate({time * 180.0 + 60.0})"
    />
  </g>
}

// One sprocket, drawn around its own axle.
import ../rules/sprocket { Spin, Sprocket }
import ./shapes

pub view Wheel(sprocket: Sprocket, degrees: F64) {
  live outline = shapes.teeth(sprocket)

  <path class="shadow" d={@outline} transform="translate(3 5) rotate({degrees})"/>
  <g class="wheel" class.idler={sprocket.role == :idler} transform="rotate({degrees})">
    <path class="teeth" d={@outline}/>
    if sprocket.role == :idler {
      for hole in 0..4 {
        <circle class="hole" cx="14" r="4.5" transform="rotate({hole * 90})"/>
      }
      <circle class="axle" r="5"/>
    }
  </g>
}

// A painted band, whose color and arrows say which way the sprocket is meant to turn.
pub view Band(radius: F64, spin: Spin) {
  <g class="band {spin.name}">
    <circle r={radius}/>
    for arrow in 0..8 {
      <path
        d="M-9 -1.4H1V-4.6L9 0.6L1 4.8V1.6H-9Z"
        transform="rotate({arrow * 45}) translate(0 {-radius}) scale({spin.sign} 1)"
      />
    }
  </g>
}

pub view Handle(degrees: F64) {
  <circle class="boss" r="38"/>
  <g class="handle" transform="rotate({degrees})">
    <path d="M-8 0H27"/>
    <circle class="axle" r="8"/>
    <circle class="knob" cx="27" r="14"/>
    <circle class="axle" cx="27" r="3.5"/>
  </g>
}

// The marks on the wall in Build.
import ../rules/limits { edge_gap, rim_gap }
import ../rules/sprocket { Sprocket, wall_height, wall_width }
import ../state/hand
import ../state/workshop

// Each sprocket has a halo of half the gap, so two are too near just when their halos overlap.
pub view Guides(wall: [Sprocket]) {
  <rect
    class="margin"
    x={edge_gap}
    y={edge_gap}
    width={wall_width - 2.0 * edge_gap}
    height={wall_height - 2.0 * edge_gap}
  />
  for i, sprocket in wall key i {
    <circle
      class="halo"
      class.chosen={i == workshop.chosen}
      class.blocked={i == workshop.chosen and hand.carried_breach is not none}
      cx={sprocket.x}
      cy={sprocket.y}
      r={sprocket.radius() + rim_gap / 2.0}
    />
  }
}

// The parts of the board's picture that never change.
import ../rules/hex
import ./figures { Cloud, Peach }
import ./geometry { terrace }

const stars = [
  (-330, -150), (-238, -292), (-345, -280), (335, -120), (225, -290), (338, 150), (-340, 130),
  (240, 296), (-225, 298),
]

pub view Scenery() {
  <g aria-hidden="true">
    <Sky/>
    <polygon class="rim" points={terrace}/>
    <polygon class="terrace" points={terrace}/>
    for cell in hex.cells {
      <g transform={geometry.place(cell)} class="tile ring-{hex.ring(cell)}">
        <polygon points={geometry.hexagon}/>
        if hex.is_garden(cell) { <g transform="translate(0 -8) scale(0.9)"><Peach/></g> }
      </g>
    }
  </g>
}

view Sky() {
  for (x, y) in stars key x { <circle class="star" cx={x} cy={y} r="1.6"/> }
  <circle class="moon" cx="296" cy="-246" r="38"/>
  <g class="clouds">
    <g transform="translate(296 -208) scale(0.8)"><Cloud/></g>
    <g transform="translate(-280 -226) scale(-0.95 0.95)"><Cloud/></g>
    <g transform="translate(-286 248) scale(1.1)"><Cloud/></g>
    <g transform="translate(292 236) scale(-0.9 0.9)"><Cloud/></g>
  </g>
}

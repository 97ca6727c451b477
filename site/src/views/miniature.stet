// A small picture of a formation.
import ../rules/hex
import ../rules/start { Layout }
import ./geometry { hexagon, place }

pub view Miniature(pieces: Layout) {
  <svg viewBox="-330 -300 660 600" aria-hidden="true">
    for cell in hex.cells {
      <polygon class.garden={hex.is_garden(cell)} transform={place(cell)} points={hexagon}/>
    }
    for cell in hex.cells {
      match pieces[cell] {
        :empty => {}
        :guard => <circle class="post" transform={place(cell)} r="27"/>
        :body(strength) => <g class="double" transform={place(cell)}>
          <circle r={30 + 2 * strength}/>
          if strength >= 4 { <text dy="0.35em">"{strength}"</text> }
        </g>
      }
    }
  </svg>
}

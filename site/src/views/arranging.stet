// The board and the tools for arranging a duel's start. They take the place of the duel that waits.
import icons { Icon }
import ../game
import ../play/session { Draft }
import ../play/words
import ../rules/board { Piece, total_strength }
import ../rules/hex
import ../rules/start { Layout, count_guards, count_strength }
import ../taps
import ./banner { Notice }
import ./cells { Target }
import ./geometry { hexagon, place }
import ./names { Names }
import ./new_duel { Warning }
import ./odds { OddsFields }
import ./pieces { Pieces }
import ./stage { Terrace }

pub view Arranging(draft: Draft) {
  // This is what a click leaves in a cell.
  var tool = Piece.guard
  live pieces = draft.arrangement.pieces
  live refusal = start.refusal(@pieces)

  // The button that was pressed is about to go, so the focus returns to where all this began. That
  // scrolls a phone to the top.
  fn leave(tap: PointerEvent) {
    taps.cover(tap)
    Window.focus("new-duel")
  }

  <Terrace>
    if @refusal is some(:surrounded(cell)) {
      <polygon class="fault" transform={place(cell)} points={hexagon}/>
    }
    <Pieces pieces={@pieces} just_played={none} offered={[]}/>
    <Names pieces={@pieces}/>
    for cell in hex.cells {
      <Target
        cell={cell}
        is_usable={true}
        aria-label={words.contents(@pieces[cell], cell)}
        on.choose={game.rearrange(:put(cell, @tool))}
      />
    }
  </Terrace>
  <div class="sidebar">
    <Notice side={if @tool is :guard { :heaven } else { :monkey }} title="Arrange the start">
      if @refusal is some(reason) {
        <span class="refusal">{words.refuse(reason)}</span>
      } else {
        "Pick a tool, and then a cell. Each number is a body."
      }
    </Notice>
    <Tools tool={edit @tool}/>
    <Counts pieces={@pieces}/>
    <OddsFields odds={draft.arrangement.odds} on.change={game.rearrange(:give(value))}/>
    <Warning/>
    <div class="row ways-out">
      <button
        on.click={
          game.stop_arranging()
          leave(event)
        }
      >
        "Cancel"
      </button>
      <button
        class="primary"
        disabled={@refusal is not none}
        on.click={
          game.begin_arranged()
          leave(event)
        }
      >
        "Begin"
      </button>
    </div>
  </div>
}

view Tools(edit tool: Piece) {
  <div class="tools" role="group" aria-label="Tools">
    <button
      class="plain pill wide"
      autofocus
      aria-pressed={@tool is :guard}
      on.click={@tool = :guard}
    >
      <Icon name={icons.shield}/>"Guard"
    </button>
    <button class="plain pill wide" aria-pressed={@tool is :empty} on.click={@tool = :empty}>
      <Icon name={icons.eraser}/>"Erase"
    </button>
    <button class="ghost pill wide" on.click={game.rearrange(:clear)}>
      <Icon name={icons.trash_2}/>"Clear"
    </button>
    for strength in 1..=total_strength {
      <button
        class="plain pill"
        aria-label="Body of {strength}"
        aria-pressed={@tool == :body(strength)}
        on.click={@tool = :body(strength)}
      >
        "{strength}"
      </button>
    }
  </div>
}

view Counts(pieces: Layout) {
  <dl class="readout counts">
    <div><dt>"Guards placed"</dt><dd class="figure">"{count_guards(pieces)}"</dd></div>
    <div><dt>"Strength placed"</dt><dd class="figure">"{count_strength(pieces)}"</dd></div>
  </dl>
}

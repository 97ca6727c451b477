import icons { Icon }
import widgets/shortcuts { Command }
import widgets/tooltips
import ./game
import ./game/hint
import ./game/picking
import ./music
import ./taps { Shield }
import ./thinker { AnyBrowser, Device }
import ./views/arranging { Arranging }
import ./views/banner { Banner }
import ./views/chronicle { Chronicle }
import ./views/controls { Controls }
import ./views/lessons { Lesson, TrialList }
import ./views/new_duel { NewDuel }
import ./views/orders { Orders }
import ./views/rulebook { Rulebook }
import ./views/stage { Stage }
import ./views/tally { Tally }
import ./views/thoughts { Thoughts }

with Device = AnyBrowser {}

type Sheet = new_duel | trials | rules
type Shortcut = undo | redo | hint | put_down

const commands = [
  Command { id: Shortcut.undo, label: "Undo", keys: "u" },
  Command { id: Shortcut.redo, label: "Redo", keys: "r" },
  Command { id: Shortcut.hint, label: "Hint", keys: "h" },
  Command { id: Shortcut.put_down, label: "Put the piece down", keys: "escape" },
]

var sheet: Sheet? = none
var listener = shortcuts.Listener()

fn press(event: KeyEvent) {
  if game.is_arranging { return }
  shortcut = @listener.press(event, commands) else return
  match shortcut {
    :undo => game.take_back()
    :redo => game.redo()
    :hint => hint.find()
    :put_down => picking.put_down()
  }
}

view Page() {
  <div class="page dark" style.--held="{taps.held_height}px" on.keydown={press(event)}>
    <Masthead/>
    <main>
      if game.draft is some(draft) { <Arranging draft={draft}/> } else { <Playing/> }
    </main>
    if @sheet == :new_duel { <NewDuel on.close={@sheet = none}/> }
    if @sheet == :trials { <TrialList on.close={@sheet = none}/> }
    if @sheet == :rules {
      <Rulebook on.close={@sheet = none}><shortcuts.Sheet commands={commands}/></Rulebook>
    }
    <Shield/>
    <tooltips.Tooltips popup_class="tip"/>
  </div>
}

view Playing() {
  <Stage/>
  <div class="sidebar">
    if game.trial is some(trial) { <Lesson trial={trial}/> }
    <Banner/>
    <Controls/>
    if game.ending is none and game.board_setup.seat != :neither { <Orders/> }
    <Tally/>
    <Thoughts/>
    <Chronicle/>
  </div>
}

view Masthead() {
  <header class="masthead">
    <hgroup>
      <h1>"A Handful of Monkey Hairs"</h1>
      <p>"Split into doubles, slip past twelve guards, and gather 8 strength among the peaches."</p>
    </hgroup>
    <div class="row">
      <button on.click={@sheet = :rules}><Icon name={icons.scroll_text}/>"Rules"</button>
      <button disabled={game.is_arranging} on.click={@sheet = :trials}>
        <Icon name={icons.graduation_cap}/>"Learn by trials"
      </button>
      <button id="new-duel" disabled={game.is_arranging} on.click={@sheet = :new_duel}>
        <Icon name={icons.swords}/>"New duel"
      </button>
      <button
        class="icon ghost"
        aria-label="Sound"
        data-tip="Sound"
        aria-pressed={music.is_on}
        on.click={music.toggle()}
      >
        <Icon name={if music.is_on { icons.volume_2 } else { icons.volume_x }}/>
      </button>
    </div>
  </header>
}

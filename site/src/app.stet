import icons { Icon }
import widgets/tooltips
import ./views/banner { Banner }
import ./views/new_duel { NewDuel }
import ./views/chronicle { Chronicle }
import ./views/tally { Tally }
import ./views/thoughts { Thoughts }
import ./views/orders { Orders }
import ./views/stage { Stage }

type Sheet = new_duel

var sheet: Sheet? = none

view Page() {
  <div class="page dark">
    <Masthead/>
    <main>
      <Stage/>
      <div class="sidebar">
        <Banner/>
        <Orders/>
        <Tally/>
        <Thoughts/>
        <Chronicle/>
      </div>
    </main>
    if @sheet == :new_duel { <NewDuel on.close={@sheet = none}/> }
    <tooltips.Tooltips/>
  </div>
}

view Masthead() {
  <header class="masthead">
    <hgroup>
      <h1>"A Handful of Monkey Hairs"</h1>
      <p>"Split into doubles, slip past twelve guards, and gather 8 strength among the peaches."</p>
    </hgroup>
    <div class="row">
      <button on.click={@sheet = :new_duel}><Icon name={icons.swords}/>"New duel"</button>
    </div>
  </header>
}

import widgets/tooltips
import ./views/chronicle { Chronicle }
import ./views/tally { Tally }
import ./views/orders { Orders }
import ./views/stage { Stage }

view Page() {
  <div class="page dark">
    <header><h1>"A Handful of Monkey Hairs"</h1></header>
    <main>
      <Stage/>
      <div class="sidebar">
        <Orders/>
        <Tally/>
        <Chronicle/>
      </div>
    </main>
    <tooltips.Tooltips/>
  </div>
}

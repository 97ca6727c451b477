import widgets/tooltips
import ./views/orders { Orders }
import ./views/stage { Stage }

view Page() {
  <div class="page dark">
    <header><h1>"A Handful of Monkey Hairs"</h1></header>
    <main>
      <Stage/>
      <div class="sidebar">
        <Orders/>
      </div>
    </main>
    <tooltips.Tooltips/>
  </div>
}

import ./rules/nights { nights }
import ./scene/scene { Scene }

var climb = nights[0].begin(:teenager)

view Page() {
  <div class="page dark">
    <header class="masthead"><h1>"Home After Midnight"</h1></header>
    <main class="game">
      <div class="stage"><Scene house={@climb.house} standing={@climb.now()}><g></g></Scene></div>
    </main>
  </div>
}

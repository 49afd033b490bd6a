import widgets/tooltips
import ./rules/game { Game }
import ./views/tree { Tree }

var game = Game(:meadow, 161)

view Page() {
  <div class="page light">
    <header>
      <hgroup>
        <h1>"Breeding Toward the Grandparents"</h1>
        <p>"Yesterlings live backward. You meet the kits first, and then find their parents."</p>
      </hgroup>
    </header>
    <main>
      <Tree game={@game}/>
    </main>
    <tooltips.Tooltips/>
  </div>
}

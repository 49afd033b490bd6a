import widgets/tooltips
import ./play
import ./views/fair { Fair }
import ./views/finale { Finale }
import ./views/paddock { Paddock }
import ./views/tree { Tree }

view Page() {
  <div class="page light">
    <header>
      <hgroup>
        <h1>"Breeding Toward the Grandparents"</h1>
        <p>"Yesterlings live backward. You meet the kits first, and then find their parents."</p>
      </hgroup>
    </header>
    <main>
      <Tree game={play.current}/>
      <div class="panel">
        match play.current.stage {
          :choosing => <Fair game={play.current}/>
          :tending => <Paddock game={play.current}/>
          :finished => <Finale game={play.current}/>
        }
      </div>
    </main>
    <tooltips.Tooltips/>
  </div>
}

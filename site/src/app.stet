import icons { Icon }
import widgets/toasts
import widgets/tooltips
import ./notes
import ./play
import ./rules/game { Game }
import ./rules/links { Puzzle }
import ./sharing
import ./starting
import ./views/copy_link { BrowserCopier, Copier, CopyLink }
import ./views/fair { Fair }
import ./views/finale { Finale }
import ./views/guide { Guide }
import ./views/new_litter { NewLitter }
import ./views/paddock { Paddock }
import ./views/save_notice { SaveNotice }
import ./views/tree { Tree }

with Copier = BrowserCopier {}

// Whatever a handler or a task does, it changes the saved game only by a move, or by a new litter.
// Apart from that, it saves only crosses and pencil marks.
claim never uses Storage.set except [
  play.make,
  play.start,
  notes.set_cross,
  notes.clear_crosses,
  notes.set_mark,
]

// No move goes round `Game.make`, which checks that the player has seen the game.
claim never uses Game.propose except [Game.make]
claim never uses Game.tend except [Game.make]
claim never uses Game.tuck_in except [Game.make]

// A game is only replaced from the dialog that asks for a new litter, and by the function that
// checks what the player was warned of.
claim never uses play.start except [NewLitter]
claim never uses play.start except [starting.new_litter]

view Page() {
  var is_starting_over = false
  var is_reading_guide = false
  game = play.current

  <div class="page light">
    <header>
      <hgroup>
        <h1>"Breeding Toward the Grandparents"</h1>
        <p>"Yesterlings live backward. You meet the kits first, and then find their parents."</p>
      </hgroup>
      <div class="row">
        <div class="row">
          <span class="puzzle">"{game.level.title}, litter {game.number}"</span>
          <CopyLink puzzle={Puzzle { level: game.level, number: game.number }}/>
        </div>
        <div class="row">
          <button on.click={@is_reading_guide = true}>
            <Icon name={icons.book_open}/>"Field guide"
          </button>
          <button on.click={@is_starting_over = true}>
            <Icon name={icons.sprout}/>"New litter"
          </button>
        </div>
      </div>
    </header>
    // The paddock has its own place for this.
    if game.stage != :tending { <SaveNotice/> }
    if sharing.request == :mangled {
      <div class="alert warning bad-link" role="alert">
        <span>"That link doesn't name a litter."</span>
        <button class="small" on.click={sharing.drop_request()}>"Dismiss"</button>
      </div>
    }
    <main>
      <Tree game={game}/>
      <div class="panel" class.leading={game.stage != :choosing}>
        match game.stage {
          :choosing => <Fair game={game}/>
          :tending => <Paddock game={game}/>
          :finished => <Finale game={game} on.another={@is_starting_over = true}/>
        }
      </div>
    </main>
    if @is_starting_over {
      <NewLitter game={game} on.close={@is_starting_over = false}/>
    }
    if sharing.request is :litter(puzzle) {
      <NewLitter key={puzzle} game={game} linked={puzzle} on.close={sharing.drop_request()}/>
    }
    if @is_reading_guide { <Guide on.close={@is_reading_guide = false}/> }
    <toasts.ToastList/>
    <tooltips.Tooltips/>
  </div>
}

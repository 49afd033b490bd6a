// The dialog that starts another puzzle.
import widgets/dialog { Dialog }
import ../notes
import ../play
import ../rules/game { Game, PuzzleNumber, max_number }
import ../rules/levels { Level }
import ../rules/links { Puzzle }
import ../starting { Loss }

// With a `linked` litter there's nothing to fill in.
pub view NewLitter(game: Game, linked: Puzzle? = none, on.close) {
  // Only the form's own `start` replaces the game.
  claim never uses play.start except [start]

  var level = linked?.level else suggested_level(game)
  var number: PuzzleNumber? = linked?.number else (1 + Random.below(max_number))

  // This tab may have missed a note that was made in another.
  task look_for_notes { notes.read_again() }

  fn start() {
    if starting.new_litter(@level, @number else return) { on.close() }
  }

  <Dialog aria-label="A new litter" on.close={on.close()}>
    <form on.submit={start()}>
      <h2>"A new litter"</h2>
      if linked is some(puzzle) {
        <p>"This link leads to " <b>"{puzzle.level.title}, litter {puzzle.number}"</b> "."</p>
      } else {
        <Fields level={edit @level} number={edit @number}/>
      }
      if starting.at_stake is some(loss) { <p class="alert warning">{warning_of(loss)}</p> }
      <footer>
        // In any of the fields, a second press of Enter would replace the game.
        <button type="button" autofocus={starting.at_stake is not none} on.click={on.close()}>
          "Cancel"
        </button>
        <button
          class="primary"
          autofocus={linked is not none and starting.at_stake is none}
          disabled={@number is none}
        >
          "Meet the kits"
        </button>
      </footer>
    </form>
  </Dialog>
}

table warning_of(loss: Loss) -> Str {
  :notes => "This erases your crosses and pencil marks."
  :game  => "This replaces the game that you're playing."
  :album => "This replaces your finished album."
}

view Fields(edit level: Level, edit number: PuzzleNumber?) {
  <fieldset>
    <legend class="sr-only">"Breed"</legend>
    for choice in Level.all {
      <label class="level">
        <input
          type="radio"
          name="level"
          aria-label={choice.title}
          checked={@level == choice}
          on.change={@level = choice}
        />
        <span>
          <b>{choice.title}</b>
          "{choice.adds}."
          <small>"{choice.gene_count} genes, {choice.visits} fairs"</small>
        </span>
      </label>
    }
  </fieldset>
  <label>
    "Litter number"
    <input inputmode="numeric" aria-label="Litter number" value={edit @number}/>
    <small>"From 1 to {max_number}. A friend who enters the same one meets the same litter."</small>
  </label>
}

// After a finished game, that's the next harder one.
fn suggested_level(game: Game) -> Level {
  if game.stage == :finished {
    Level.all.get(Int(game.level) + 1) else game.level
  } else {
    game.level
  }
}

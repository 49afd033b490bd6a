// The paddock, where an accepted pair are tended as they grow younger.
//
// A chore can't be undone, so the paddock holds still, and a second press lands on the chore that's
// already done. Each of these keeps it so, and is in this file or at the end of paddock.css.
// - The page scrolls only as the pair arrive, and then leaves room for the findings.
// - The browser isn't allowed to scroll by itself as the findings appear.
// - The lead above the chores keeps the room of its longest wording.
// - Whatever a chore adds or takes away is below the chores, even the notice about a damaged save.
// - "Tuck them in" wraps, so it can't widen the paddock, and it never takes the focus.
import icons { Icon }
import ../play
import ../rules/album
import ../rules/game { Game, chores_per_visit }
import ../rules/genes { Gene, Sex }
import ../rules/readings { Subject }
import ../rules/words
import ./creature { Age, Creature }
import ./meadow { Meadow, Season }
import ./save_notice { SaveNotice }

// The fleece has no chore, since it can hide nothing.
table Chore | gene: Gene | label: Str        | icon: icons.Drawing {
  bathe     | :spots     | "Bathe them"      | icons.droplets
  rub       | :horns     | "Rub their brows" | icons.hand
  comb      | :coat      | "Part their wool" | icons.brush
  whistle   | :ears      | "Whistle to them" | icons.music
}

// The fair calls this when a pair is accepted. A reload doesn't, so that moves nothing.
pub fn arrive() {
  Window.focus("stage")
  Window.scroll_into_view("work")
}

pub view Paddock(game: Game) {
  live pair = Sex.all.filter_map(sex => readings.parent(game, game.at(), sex))
  chores = game.visit().chores
  age = Age.after(chores.size)
  season = Season.all[chores.size]

  <section class="paddock" aria-label="The paddock">
    <div class="scene">
      <Meadow season={season}/>
      <p class="season">"{season.name}, and they're {age.name}"</p>
      for subject in @pair key subject.card.name { <Creature card={subject.card} age={age}/> }
    </div>
    <div id="work" class="work">
      <h2 id="stage" tabindex="-1">
        "{@pair[0].card.name} and {@pair[1].card.name} fit the family"
      </h2>
      <p class="lead" data-longest={lead(game, 0)}><span>{lead(game, chores.size)}</span></p>
      <div class="chores">
        for chore in Chore.all if game.level.uses(chore.gene) {
          <ChoreButton game={game} chore={chore}/>
        }
      </div>
      <div class="findings" role="status">
        for gene in chores { <Findings pair={@pair} gene={gene}/> }
      </div>
      if chores.size == chores_per_visit {
        <button class="primary onward" on.click={tuck_in()}>
          <Icon name={icons.rewind}/>
          if game.visits.size == game.level.visits {
            "Tuck them in, and meet the founders"
          } else {
            "Tuck them in, and go to the next fair"
          }
        </button>
      }
    </div>
  </section>
  <SaveNotice/>
}

// The next fair, or the album, takes the paddock's place and its focus.
fn tuck_in() {
  play.tuck_in()
  Window.focus("stage")
  if play.current.stage == :choosing { Window.scroll_into_view("fair") }
}

// Once both are done, Tab passes over the chores, and goes straight on to "Tuck them in".
view ChoreButton(game: Game, chore: Chore) {
  gene = chore.gene

  <button
    class="chore"
    class.done={game.visit().chores.has(gene)}
    aria-label={chore.label}
    aria-disabled={not game.can_tend(gene)}
    tabindex={if game.visit().chores.size == chores_per_visit { -1 } else { 0 }}
    on.click={play.tend(gene)}
  >
    <Icon name={chore.icon}/>
    <span>{chore.label}<small>"Checks their {gene.name}"</small></span>
  </button>
}

view Findings(pair: [Subject], gene: Gene) {
  <p>
    <b>{gene.label}</b>
    for subject in pair key subject.card.name {
      is_debt = subject.reading(gene).source == :tending
      <span>
        <span class="finding" class.debt={is_debt}>
          {words.finding(subject.card.name, subject.copies(gene), is_debt)}
        </span>
        if words.if_hiding(subject.card.sex, subject.copies(gene)) is some(sentence) {
          " "
          <span class="if-so">{sentence}</span>
        }
      </span>
    }
  </p>
}

fn lead(game: Game, chores_done: Size) -> Text {
  heir = album.heir(game.album, game.at()) else panic("there is no pair to tend")
  match chores_per_visit - chores_done {
    0 => "They're newborn. {heir.name} was born into this family, and takes every hidden debt back to the next parents."
    1 => "They're growing younger. There's time for one more chore."
    else => "There's time for two chores before they're newborn. Each uncovers what they must be hiding in one gene, and {heir.name}'s parents will owe it, whether you look or not."
  }
}

// The paddock, where an accepted pair are tended as they grow younger.
import icons { Icon }
import ../play
import ../rules/game { Game, chores_per_visit }
import ../rules/genes { Gene, Sex }
import ../rules/readings { Subject }
import ../rules/words
import ./creature { Age, Creature }
import ./meadow { Meadow, Season }

pub view Paddock(game: Game) {
  live pair = Sex.all.filter_map(sex => readings.parent(game, game.at(), sex))
  chores = game.visit().chores
  age = Age.after(chores.size)
  season = Season.all[chores.size]

  <section class="paddock" aria-label="The paddock">
    <div class="scene">
      <Meadow season={season}/>
      <p class="season">"{season.name}, and they're {age.name}"</p>
      for subject in @pair key subject.card.name { <Creature card={subject.card} age={age}/> }
    </div>
    <div id="work" class="work">
      <h2 id="stage" tabindex="-1">
        "{@pair[0].card.name} and {@pair[1].card.name} fit the family"
      </h2>
      <p class="lead" data-longest={lead(game, 0)}><span>{lead(game, chores.size)}</span></p>
      <div class="chores">
        for gene in game.level.genes() if not gene.blends() { <Chore game={game} gene={gene}/> }
      </div>
      <div class="findings" role="status">
        for gene in chores { <Findings pair={@pair} gene={gene}/> }
      </div>
      if chores.size == chores_per_visit {
        <button class="primary onward" on.click={tuck_in()}>
          <Icon name={icons.rewind}/>
          if game.visits.size == game.level.visits {
            "Tuck them in, and meet the founders"
          } else {
            "Tuck them in, and go to the next fair"
          }
        </button>
      }
    </div>
  </section>
}

fn tuck_in() {
  play.tuck_in()
  Window.focus("stage")
  if play.current.stage == :choosing { Window.scroll_into_view("fair") }
}

// Once both are done, Tab passes over the chores, and goes straight on to "Tuck them in".
view Chore(game: Game, gene: Gene) {
  <button
    class="chore"
    class.done={game.visit().chores.has(gene)}
    aria-label={chore_name(gene)}
    aria-disabled={not game.can_tend(gene)}
    tabindex={if game.visit().chores.size == chores_per_visit { -1 } else { 0 }}
    on.click={play.tend(gene)}
  >
    <Icon name={chore_icon(gene)}/>
    <span>{chore_name(gene)}<small>"Checks their {gene.name}"</small></span>
  </button>
}

view Findings(pair: [Subject], gene: Gene) {
  <p>
    <b>{gene.label}</b>
    for subject in pair key subject.card.name {
      is_debt = subject.readings[Int(gene)].source == :tending
      <span>
        <span class="finding" class.debt={is_debt}>
          {words.finding(subject.card.name, subject.copies(gene), is_debt)}
        </span>
        if words.if_hiding(subject.card.sex, subject.copies(gene)) is some(sentence) {
          " "
          <span class="if-so">{sentence}</span>
        }
      </span>
    }
  </p>
}

table chore_name(gene: Gene) -> Str {
  :spots           => "Bathe them"
  :horns           => "Rub their brows"
  :fleece or :coat => "Part their wool"
  :ears            => "Whistle to them"
}

table chore_icon(gene: Gene) -> icons.Drawing {
  :spots           => icons.droplets
  :horns           => icons.hand
  :fleece or :coat => icons.brush
  :ears            => icons.music
}

fn lead(game: Game, chores_done: Size) -> Text {
  line = game.album[game.at()].line
  parents = game.album[game.at()].parents else panic("there is no pair to tend")
  heir = parents.of(line).name
  match chores_per_visit - chores_done {
    0 => "They're newborn. {heir} was born into this family, and takes every hidden debt back to the next parents."
    1 => "They're growing younger. There's time for one more chore."
    else => "There's time for two chores before they're newborn. Each uncovers what they must be hiding in one gene, and {heir}'s parents will owe it, whether you look or not."
  }
}

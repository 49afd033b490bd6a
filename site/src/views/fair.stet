// The traveling fair, where the player picks a doe and a buck.
import icons { Icon }
import ../choosing
import ../crossing
import ../play
import ../rules/fairs { Pick }
import ../rules/game { Game }
import ../rules/genes { Sex }
import ../rules/readings { Subject }
import ../rules/words
import ./beads { Beads }
import ./ledger { Ledger }
import ./paddock
import ./portrait { Portrait }
import ./punnett { Squares }

pub view Fair(game: Game) {
  live accounts = readings.accounts(game)

  <Ledger accounts={@accounts}/>
  if game.can_founders_object() { <Founders game={game}/> }
  <section id="fair" class="fair" aria-label="The fair">
    <div class="awning">
      <h2 id="stage" tabindex="-1">
        "The traveling fair" <small>"Visit {game.visits.size} of {game.level.visits}"</small>
      </h2>
    </div>
    for sex in Sex.all {
      <div class="pen" role="group" aria-label="{sex.name}s">
        for place, card in game.visit().fair.pen(sex) key card.name {
          // allow(old-index): only a bead's menu waits, and it goes by the card and not the place.
          <Stall subject={Subject.of(card, game.level)} place={place}/>
        }
      </div>
    }
    <Gate game={game}/>
  </section>
}

// On a narrow screen the top of the tree is far away, so the founders are repeated here once
// they're near enough to rule anyone out.
view Founders(game: Game) {
  <aside class="founders" aria-label="The founders">
    <p>{words.heir_rule(game)}</p>
    for sex in Sex.all {
      if readings.parent(game, game.level.visits, sex) is some(founder) {
        <div><b>{founder.card.name}</b><Beads subject={founder}/></div>
      }
    }
  </aside>
}

view Stall(subject: Subject, place: Size) {
  (name, sex) = (subject.card.name, subject.card.sex)
  is_crossed_out = crossing.is_crossed_out(name)
  is_chosen = choosing.chosen(sex) == place
  partner = choosing.refused_with(sex, place)

  <div class="stall" class.crossed-out={is_crossed_out} class.refused={partner is not none}>
    // The beads have buttons, so they can't be inside this one. Its clicks bubble up to the card.
    <div class="animal" class.chosen={is_chosen} on.click={choosing.toggle(sex, place)}>
      <button class="plain choose" aria-pressed={is_chosen}>
        <span class="sr-only">"{name}, {sex.name}"</span>
        if partner is some(other) { " " <span class="refusal">"Refused with {other}"</span> }
      </button>
      <Portrait subject={subject} age={:old}/>
    </div>
    <button
      class="plain cross"
      aria-label="Cross out {name}"
      data-tip="Cross out, as a note to yourself"
      aria-pressed={is_crossed_out}
      on.click={crossing.toggle(name)}
    >
      <Icon name={icons.x}/>
    </button>
  </div>
}

// Where a pair is proposed, and where the player hears why it won't do.
view Gate(game: Game) {
  <footer class="gate" class.refused={choosing.is_refused}>
    <div class="verdict" role="status">
      if choosing.pick is not some(pick) {
        <p>{prompt()}</p>
      } else if choosing.is_refused {
        <p><b>"{pair_names(game, pick)} can't be the parents."</b></p>
        for objection in game.objections_to(pick) key objection.gene {
          <p class="objection"><i>"{objection.gene.label}: "</i>{words.objection(objection)}</p>
        }
      } else {
        <p>"Could {pair_names(game, pick)} have had every kit?"</p>
      }
    </div>
    <div class="actions">
      if choosing.pick is some(pick) { <Squares game={game} pick={pick}/> }
      <button
        class="primary"
        aria-disabled={choosing.pick is none or choosing.is_refused}
        on.click={propose_pair()}
      >
        "Propose this pair"
      </button>
    </div>
  </footer>
}

fn propose_pair() {
  play.propose(choosing.pick else return)
  if play.current.stage == :tending { paddock.arrive() }
}

fn prompt() -> Text {
  if choosing.doe is not none { return "Now pick a buck from the bottom row." }
  if choosing.buck is not none { return "Now pick a doe from the top row." }
  "Pick a doe and a buck who can pay every debt. "
    + "At the fair, a “?” can be the same as the bead above it, or anything that bead hides."
}

fn pair_names(game: Game, pick: Pick) -> Text {
  fair = game.visit().fair
  "{fair.does[pick.doe].name} and {fair.bucks[pick.buck].name}"
}

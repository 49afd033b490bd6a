// The family tree, with the founders at the top. The player fills it in from the bottom.
import ../choosing
import ../playback
import ../rules/game { Game }
import ../rules/genes { Sex }
import ../rules/readings { Subject }
import ../rules/words
import ./creature { Age }
import ./portrait { Portrait }

pub view Tree(game: Game) {
  <section class="tree" aria-label="Family tree">
    for at in reverse 0..game.album.size {
      <Couple game={game} at={at}/>
      <Branches game={game} at={at}/>
    }
    <div class="rank" role="group" aria-label="The first litter">
      <Litter game={game} at={0}/>
    </div>
  </section>
}

// The parents of generation `at`, beside the heir's littermates.
view Couple(game: Game, at: Size) {
  title = words.generation(at, game.level.visits)
  is_founders = at == game.level.visits
  side = if is_founders { "founders" } else { game.album[at].line.name }

  <div class="rank line-{side}" role="group" aria-label={title}>
    <div class="couple">
      for sex in Sex.all { <Parent game={game} at={at} sex={sex}/> }
    </div>
    if is_founders {
      <p class="caption">
        <b>{title}</b>if game.stage != :finished { "The line has to end here." }
      </p>
    } else if game.album[at + 1].litter.is_empty() {
      <p class="caption"><b>{title}</b>{whereabouts(game, at)}</p>
    } else {
      <Litter game={game} at={at + 1}/>
    }
  </div>
}

view Parent(game: Game, at: Size, sex: Sex) {
  is_founder = at == game.level.visits
  is_heir = sex == game.album[at].line

  if readings.parent(game, at, sex) is some(subject) {
    <Place
      subject={subject}
      age={age_of_parent(game, at, is_heir)}
      class.framed={is_founder}
      class.waiting={is_heir and game.stage == :choosing and at == game.at() - 1}
      class.unborn={not playback.has_reached(if is_heir { at + 1 } else { at })}
    />
  } else if at == game.at() {
    <Vacancy game={game} sex={sex}/>
  } else {
    <div class="unmet" role="img" aria-label="A {words.parent(sex)} who hasn't arrived">"?"</div>
  }
}

// A parent's empty place, in which the player tries out an animal from the fair.
view Vacancy(game: Game, sex: Sex) {
  <div class="place vacancy" class.refused={choosing.is_refused}>
    if choosing.chosen(sex) is some(place) {
      <Portrait subject={Subject.of(game.visit().fair.pen(sex)[place], game.level)} age={:old}/>
    } else {
      <p><b>"?"</b>"The {words.parent(sex)} hasn't arrived yet"</p>
    }
  </div>
}

view Litter(game: Game, at: Size) {
  is_waiting = game.stage == :choosing and at == game.at()

  for kit in readings.litter(game, at) key kit.card.name {
    <Place
      subject={kit}
      age={:newborn}
      class="kit"
      class.waiting={is_waiting}
      class.unborn={not playback.has_reached(at)}
    />
  }
}

view Place(subject: Subject, age: Age, ...div) {
  <div class="place" class.traced={playback.carriers.has(subject.card.name)} ...>
    <Portrait subject={subject} age={age}/>
  </div>
}

// The lines from the couple of generation `at` down to their kits. The tree is 8 units wide, and a
// row's four animals stand at 1, 3, 5 and 7.
view Branches(game: Game, at: Size) {
  from = if at == game.level.visits { 4 } else if game.album[at].line == :doe { 6 } else { 2 }
  kits = kit_positions(game, at)
  left = min(from, kits[0])
  right = max(from, kits[kits.size - 1])
  drops = kits.map(x => "M{x} 1v1").join("")

  <svg
    class="branches"
    class.dotted={game.album[at].litter.is_empty()}
    viewBox="0 0 8 2"
    preserveAspectRatio="none"
    aria-hidden="true"
  >
    <path d="M{from} 0v1M{left} 1H{right}{drops}"/>
  </svg>
}

// An heir is newborn while its own parents are on stage. Otherwise the tree remembers a parent in
// its prime.
fn age_of_parent(game: Game, at: Size, is_heir: Bool) -> Age {
  match game.stage {
    :tending if at == game.at() => Age.after(game.visit().chores.size)
    :choosing if is_heir and at == game.at() - 1 => :newborn
    :finished if is_heir and not playback.has_reached(at) => :newborn
    else => :grown
  }
}

fn kit_positions(game: Game, at: Size) -> List<Int> {
  if at == 0 { return [1, 3, 5, 7] }
  has_littermates = not game.album[at].litter.is_empty()
  match game.album[at - 1].line {
    :doe => if has_littermates { [1, 3, 5] } else { [5] }
    :buck => if has_littermates { [3, 5, 7] } else { [3] }
  }
}

fn whereabouts(game: Game, at: Size) -> Text {
  if at > game.at() { "Not met yet." } else { words.heir_rule(game) }
}

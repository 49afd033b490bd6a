import ../rules/cards { Card }
import ../rules/readings { Subject }
import ./beads { Beads }
import ./creature { Age, Creature }

// An animal with its name and its beads.
pub view Portrait(subject: Subject, age: Age) {
  card = subject.card

  <span class="portrait" data-name={card.name}>
    <Creature card={card} age={age}/>
    <Name card={card}/>
    <Beads subject={subject}/>
  </span>
}

pub view Name(card: Card) {
  <span class="name">
    <b>{card.name}</b>
    <span class="sex" role="img" aria-label={card.sex.name}>
      if card.sex == :doe { "♀" } else { "♂" }
    </span>
  </span>
}

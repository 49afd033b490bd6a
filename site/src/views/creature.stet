// Draws a yesterling from its card. creature.css has the colors, and the sizes at each age.
import ../rules/cards { Card, Clue }
import ../rules/genes { Allele }
import ./fleeces { Fleece }

pub type Age = old | grown | newborn

// A pair arrives old, and each chore takes them one age back.
pub fn Age.after(chores: Size) -> Age { Age.all[chores] }

pub view Creature(card: Card, age: Age) {
  clues = card.clues
  fleece = Fleece.of(clues.fleece)
  is_spotted = shown(clues.spots) == :spotted
  coat = shown(clues.coat) else :honey

  <svg
    class="creature {card.sex.name} {age.name} {coat.name}"
    viewBox="0 0 140 116"
    aria-hidden="true"
    style.animation-delay="{quirk(card) * -370}ms"
  >
    <g class="figure">
      <g class="trunk"><Body fleece={fleece} is_spotted={is_spotted}/></g>
      <g class="head">
        <g class="scarf tint-{quirk(card) % 5}">
          if card.sex == :buck {
            <path d="M-15 14q15 8 30 0l-2 8-14 13-12-13z"/>
          } else {
            <path d="M0 25l-12-6q-4 7 0 13zl12-6q4 7 0 13z"/>
            <circle cy="25" r="3.2"/>
          }
        </g>
        for side in [-1, 1] {
          <g transform="scale({side} 1)">
            if shown(clues.horns) == :horned { <Horn/> }
            <Ear allele={shown(clues.ears)}/>
          </g>
        }
        <Face has_lashes={card.sex == :doe} is_spotted={is_spotted}/>
        <path class="wool forelock" d={fleece.forelock}/>
      </g>
    </g>
  </svg>
}

view Body(fleece: Fleece, is_spotted: Bool) {
  <ellipse class="shadow" cy="39" rx="44" ry="4.5"/>
  for x in [-26, -13, 9, 22] {
    <rect class="skin" x={x - 3} y="14" width="9" height="25" rx="4"/>
    <path class="hoof" d="M{x - 3} 34h9v3q0 2-2 2h-5q-2 0-2-2z"/>
  }
  <path class="wool tail" d="M-34-6c-9 2-16-5-13-15c4 3 12 1 17 7z"/>
  <path class="wool" data-fleece={fleece.name} d={fleece.body}/>
  if is_spotted {
    <g class="spots">
      <ellipse cx="-22" cy="-7" rx="8.5" ry="7.5"/>
      <ellipse cx="-1" cy="-14" rx="7" ry="6"/>
      <ellipse cx="-6" cy="8" rx="9" ry="7.5"/>
      <circle cx="-26" cy="11" r="4.5"/>
      <circle cx="17" cy="13" r="5"/>
    </g>
  }
  <path class="marks" d={fleece.marks}/>
}

// In a puzzle that doesn't use the ear gene, the ears stick out sideways.
view Ear(allele: Allele?) {
  match allele {
    some(:perky) => <g class="perky" transform="translate(13 -12) rotate(-62)">
      <EarShape length={27}/>
    </g>
    some(:lop) => <g class="lop" transform="translate(19 -9) rotate(72)"><EarShape length={31}/></g>
    else => <g transform="translate(16 -3) rotate(12)"><EarShape length={20}/></g>
  }
}

view EarShape(length: Int) {
  <path class="wool" d="M0-3C8-9 {length}-8 {length} 0S8 9 0 3z"/>
  <ellipse class="pink" cx={length / 2 + 2} rx={length / 4} ry="2.4"/>
}

view Horn() {
  <g class="horns" transform="translate(3 3)">
    <path
      class="horn"
      d="M6-20C7-37 29-42 36-28C41-17 30-9 24-15C21-19 25-23 28-21C29-29 17-29 16-16z"
    />
    <path class="ridges" d="M12-31l6 6M22-37l1 9M33-32l-6 6M37-22l-8 0"/>
  </g>
}

view Face(has_lashes: Bool, is_spotted: Bool) {
  <path class="beard" d="M-8 18q1 14 8 20q7-6 8-20z"/>
  <path class="skin" d="M0-21C14-21 21-11 21 2S12 22 0 22S-21 15-21 2S-14-21 0-21z"/>
  if is_spotted { <ellipse class="patch" cx="-10" cy="0" rx="8" ry="8.5"/> }
  for side in [-1, 1] {
    <g transform="scale({side} 1)">
      <ellipse class="pink" cx="14" cy="10" rx="3.6" ry="2.4"/>
      <g class="eye">
        <ellipse cx="9" cy="1" rx="2.7" ry="3.3"/>
        <circle class="glint" cx={9 + side} cy="-0.3" r="0.95"/>
      </g>
      if has_lashes { <path class="line" d="M11.4 0q2 0 3-1.2M11.4 2.2h2.6"/> }
      <path class="line" d="M0 11v2.4q2.6 3 5.4 .4"/>
      <path class="spectacles" d="M0 0h2.5a6.5 6.5 0 1 1 0 1.5"/>
    </g>
  }
  <path class="nose" d="M-3 8.4h6l-3 3.2z"/>
}

fn shown(clue: Clue) -> Allele? {
  match clue {
    :unseen => none
    :shows(allele) | :both(allele, _) => allele
  }
}

// A number that goes with the name, so that neighbors don't dress alike or blink together.
fn quirk(card: Card) -> Int { card.name.bytes.sum(byte => Int(byte)) % 17 }

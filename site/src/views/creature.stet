// Draws a yesterling from its card. creature.css has the colors, and the sizes at each age.
import ../rules/cards { Card, Clue }
import ../rules/genes { Allele }

pub type Age = old | grown | newborn

// A pair arrives old, and each chore takes them one age back.
pub fn Age.after(chores: Size) -> Age { Age.all[chores] }

// The body is drawn round its own middle, and the forelock round the middle of the face.
table Fleece | body: Str | marks: Str | forelock: Str {
  curly      | "M-37 4a10 10 0 0 1 1-17a11 11 0 0 1 16-10a12 12 0 0 1 20-2a12 12 0 0 1 20 2a11 11 0 0 1 16 10a10 10 0 0 1 1 17a10 10 0 0 1-9 15a11 11 0 0 1-18 6a12 12 0 0 1-20 0a11 11 0 0 1-18-6a10 10 0 0 1-9-15z" | "M-27-4a3 3 0 1 1 4 3a6 6 0 1 1 4-9M-6-12a3 3 0 1 1 4 3a6 6 0 1 1 4-9M-15 15a3 3 0 1 1 4 3a6 6 0 1 1 4-9M8 14a3 3 0 1 1 4 3a6 6 0 1 1 4-9" | "M-15-11a6 6 0 0 1 1-11a7 7 0 0 1 9-5a7 7 0 0 1 10 0a7 7 0 0 1 9 5a6 6 0 0 1 1 11a6 6 0 0 1-10 1a6 6 0 0 1-10 0a6 6 0 0 1-10-1z"
  wavy       | "M-37-4C-36-22-16-27 0-26C20-27 38-20 38 0q3 9-1 15t-5 11q-6-2-7-7q-1 8-10 11q1-5-3-9q-2 8-12 10q2-5-2-10q-3 8-13 9q3-5 0-10q-5 7-14 6q4-4 2-9q-6 4-14 2q6-4 4-11t0-12z" | "M-24-14q-6 6-2 11t-3 12M-11-18q-6 7-1 14t-3 16M3-17q-6 7-1 14t-3 16M17-6q-5 6-1 11t-2 10" | "M-16-10c-3-11 4-16 12-16q3-6 11-6q-3 3-2 6c8 1 14 6 11 16q-4 0-7-5q-2 6-10 7q2-4 0-7q-5 6-15 5z"
  straight   | "M-38 0C-37-21-18-26 0-26S37-21 38 0l2 27h-11l-2-6l-2 7h-13l-2-7l-2 7h-14l-2-7l-2 7h-13l-2-7l-2 6h-13z" | "M-29-8l-2 21M-19-16l-1 26M-8-19v31M3-19v27M14-12l1 24M26 0l1 13" | "M-18-7c-2-14 8-19 18-19s20 5 18 19h-8l-2-7l-1 7h-6l-1-8l-1 8h-6l-1-7l-2 7z"
}

pub view Creature(card: Card, age: Age) {
  clues = card.clues
  fleece = fleece_of(clues.fleece)
  is_spotted = shown(clues.spots) == :spotted
  coat = shown(clues.coat) else :honey

  <svg
    class="creature {card.sex.name} {age.name} {coat.name}"
    viewBox="0 0 140 116"
    aria-hidden="true"
    style.animation-delay="{quirk(card) * -370}ms"
  >
    <g class="figure">
      <g class="trunk"><Body fleece={fleece} is_spotted={is_spotted}/></g>
      <g class="head">
        <g class="scarf tint-{quirk(card) % 5}">
          if card.sex == :buck {
            <path d="M-15 14q15 8 30 0l-2 8-14 13-12-13z"/>
          } else {
            <path d="M0 25l-12-6q-4 7 0 13zl12-6q4 7 0 13z"/>
            <circle cy="25" r="3.2"/>
          }
        </g>
        for side in [-1, 1] {
          <g transform="scale({side} 1)">
            if shown(clues.horns) == :horned { <Horn/> }
            <Ear allele={shown(clues.ears)}/>
          </g>
        }
        <Face has_lashes={card.sex == :doe} is_spotted={is_spotted}/>
        <path class="wool forelock" d={fleece.forelock}/>
      </g>
    </g>
  </svg>
}

view Body(fleece: Fleece, is_spotted: Bool) {
  <ellipse class="shadow" cy="39" rx="44" ry="4.5"/>
  for x in [-26, -13, 9, 22] {
    <rect class="skin" x={x - 3} y="14" width="9" height="25" rx="4"/>
    <path class="hoof" d="M{x - 3} 34h9v3q0 2-2 2h-5q-2 0-2-2z"/>
  }
  <path class="wool tail" d="M-34-6c-9 2-16-5-13-15c4 3 12 1 17 7z"/>
  <path class="wool" data-fleece={fleece.name} d={fleece.body}/>
  if is_spotted {
    <g class="spots">
      <ellipse cx="-22" cy="-7" rx="8.5" ry="7.5"/>
      <ellipse cx="-1" cy="-14" rx="7" ry="6"/>
      <ellipse cx="-6" cy="8" rx="9" ry="7.5"/>
      <circle cx="-26" cy="11" r="4.5"/>
      <circle cx="17" cy="13" r="5"/>
    </g>
  }
  <path class="marks" d={fleece.marks}/>
}

// In a puzzle that doesn't use the ear gene, the ears stick out sideways.
view Ear(allele: Allele?) {
  match allele {
    some(:perky) => <g class="perky" transform="translate(13 -12) rotate(-62)">
      <EarShape length={27}/>
    </g>
    some(:lop) => <g class="lop" transform="translate(19 -9) rotate(72)"><EarShape length={31}/></g>
    else => <g transform="translate(16 -3) rotate(12)"><EarShape length={20}/></g>
  }
}

view EarShape(length: Int) {
  <path class="wool" d="M0-3C8-9 {length}-8 {length} 0S8 9 0 3z"/>
  <ellipse class="pink" cx={length / 2 + 2} rx={length / 4} ry="2.4"/>
}

view Horn() {
  <g class="horns" transform="translate(3 3)">
    <path
      class="horn"
      d="M6-20C7-37 29-42 36-28C41-17 30-9 24-15C21-19 25-23 28-21C29-29 17-29 16-16z"
    />
    <path class="ridges" d="M12-31l6 6M22-37l1 9M33-32l-6 6M37-22l-8 0"/>
  </g>
}

view Face(has_lashes: Bool, is_spotted: Bool) {
  <path class="beard" d="M-8 18q1 14 8 20q7-6 8-20z"/>
  <path class="skin" d="M0-21C14-21 21-11 21 2S12 22 0 22S-21 15-21 2S-14-21 0-21z"/>
  if is_spotted { <ellipse class="patch" cx="-10" cy="0" rx="8" ry="8.5"/> }
  for side in [-1, 1] {
    <g transform="scale({side} 1)">
      <ellipse class="pink" cx="14" cy="10" rx="3.6" ry="2.4"/>
      <g class="eye">
        <ellipse cx="9" cy="1" rx="2.7" ry="3.3"/>
        <circle class="glint" cx={9 + side} cy="-0.3" r="0.95"/>
      </g>
      if has_lashes { <path class="line" d="M11.4 0q2 0 3-1.2M11.4 2.2h2.6"/> }
      <path class="line" d="M0 11v2.4q2.6 3 5.4 .4"/>
      <path class="spectacles" d="M0 0h2.5a6.5 6.5 0 1 1 0 1.5"/>
    </g>
  }
  <path class="nose" d="M-3 8.4h6l-3 3.2z"/>
}

fn shown(clue: Clue) -> Allele? {
  match clue {
    :unseen => none
    :shows(allele) | :both(allele, _) => allele
  }
}

fn fleece_of(clue: Clue) -> Fleece {
  match clue {
    :both(:curly, :curly) => :curly
    :both(:curly, _) => :wavy
    else => :straight
  }
}

// A number that goes with the name, so that neighbors don't dress alike or blink together.
fn quirk(card: Card) -> Int { card.name.bytes.sum(byte => Int(byte)) % 17 }

// The doe and the buck that are chosen at the open fair. Each tab has its own, and they aren't
// saved.
import ./crossing
import ./notes
import ./play
import ./rules/fairs { Fair, Pick }
import ./rules/genes { Sex }

// Their places in the pens.
pub var doe: Size? = none
pub var buck: Size? = none

// The fair at which those were chosen.
var chosen_at: Fair? = none

pub live pick: Pick? = if @doe is some(doe) and @buck is some(buck) {
  Pick { doe, buck }
} else {
  none
}

pub live is_refused = @pick is some(pick) and play.current.visit().refused.has(pick)

// A choice lasts until its fair closes or its animal is crossed out, in this tab or another. This
// runs before the page is drawn again, so no view sees a place in a pen that has gone.
task drop_old_choices {
  restart on play.current, play.open_fair, notes.crosses

  is_open = play.current.stage == :choosing and @chosen_at == play.current.visit().fair
  for sex in Sex.all {
    place = chosen(sex) else continue
    if not is_open or crossing.is_crossed_out(name_at(sex, place)) { set_chosen(sex, none) }
  }
}

pub fn chosen(sex: Sex) -> Size? {
  if sex == :doe { @doe } else { @buck }
}

// The name of the animal that's chosen in the other pen, if this one has been refused with it.
pub fn refused_with(sex: Sex, place: Size) -> Text? {
  (other, pair) = match sex {
    :doe => (Sex.buck, Pick { doe: place, buck: try @buck })
    :buck => (Sex.doe, Pick { doe: try @doe, buck: place })
  }

  if play.current.visit().refused.has(pair) { name_at(other, try chosen(other)) } else { none }
}

// Chooses an animal, which removes its cross. If it's already chosen, this lets it go.
pub fn toggle(sex: Sex, place: Size) {
  fair = copy play.open_fair else return
  if chosen(sex) == place { return set_chosen(sex, none) }
  notes.set_cross(fair, name_at(sex, place), false)
  @chosen_at = play.current.visit().fair
  set_chosen(sex, place)
}

pub fn let_both_go() { (@doe, @buck) = (none, none) }

fn name_at(sex: Sex, place: Size) -> Text { play.current.visit().fair.pen(sex)[place].name }

fn set_chosen(sex: Sex, choice: Size?) {
  if sex == :doe { @doe = choice } else { @buck = choice }
}

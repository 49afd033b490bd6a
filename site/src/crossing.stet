// Crossing out the animals at the open fair.
import ./notes
import ./play

pub fn is_crossed_out(name: Str) -> Bool {
  play.open_fair is some(fair) and notes.crosses.has(fair, name)
}

pub fn toggle(name: Text) {
  // A cross is only a note.
  claim never uses Storage.set except [notes.set_cross]
  claim never uses play.make
  claim never uses play.start

  fair = copy play.open_fair else return
  is_crossing = not is_crossed_out(name)

  // If this tab has missed a save, its fair may have closed, and the open one has its own crosses.
  play.read_again()
  if play.open_fair == fair { notes.set_cross(fair, name, is_crossing) }
}

// Plays the finished album forward, a generation at a time.
import ./play
import ./rules/story

const time_per_page = 7s

// Page 0 has the founders, and the last page has the first litter.
pub var page: Size = 0
pub var is_playing = true

// The trait whose carriers are picked out in the tree.
pub var traced: Text? = none

pub live last_page = play.current.level.visits
pub live at = @last_page - min(@page, @last_page)
pub live paid = story.debts_paid(play.current)

pub live trail = if @page == @last_page {
  @paid.first_where(debt => debt.look == @traced)
} else {
  none
}

pub live carriers: List<Text> = @trail?.carriers else []

live is_open = play.current.stage == :finished

task turn_pages {
  run while @is_open and @is_playing
  restart on @page

  if @page < @last_page {
    await sleep(time_per_page)
    @page += 1
  } else {
    @is_playing = false
  }
}

// The next album will start from its beginning.
task rewind {
  restart on @is_open, play.current.number, play.current.level

  (@page, @is_playing, @traced) = (0, true, none)
}

// Whether the litter of generation `generation` has been born yet. During the game, they all have.
pub fn has_reached(generation: Size) -> Bool { not @is_open or generation >= @at }

pub fn turn_to(wanted: Int) { (@page, @is_playing) = (wanted.clamp(0, @last_page), false) }

pub fn play_or_pause() {
  if @page == @last_page { @page = 0 }
  @is_playing = not @is_playing
}

pub fn trace_back(look: Str) {
  @traced = if @traced == look { none } else { look }
}

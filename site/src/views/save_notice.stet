import ../play

// The next move puts an unreadable save aside, and so takes this away.
pub view SaveNotice() {
  if play.is_save_unreadable {
    <p class="alert warning" role="alert">
      "Your saved game couldn't be read. If you play on from here, it will be put aside."
    </p>
  }
}

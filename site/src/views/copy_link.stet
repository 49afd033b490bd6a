// The button that copies a litter's link. It's given nothing else of the game.
import browser
import icons { Icon }
import router
import widgets/dialog { Dialog }
import widgets/toasts
import ../rules/links { Puzzle }

// A test can't make the browser's clipboard refuse, so it's behind a port that one can fake.
pub port Copier {
  write(text: Str) within forever -> copied | refused
}

pub data BrowserCopier {}

pub BrowserCopier is Copier {
  fn write(self, text: Str) -> Copier.write {
    if await Clipboard.write(text) { :copied } else { :refused }
  }
}

pub view CopyLink(puzzle: Puzzle) {
  // A link that the browser wouldn't copy.
  var refused: Text? = none

  action copy_link() {
    restart if running

    // Copying saves nothing, so it's no move, new litter, cross or mark.
    claim never uses Storage.set
    claim before toasts.show(_) { Copier.write returned :copied }

    link = links.link_to(puzzle, window.origin + router.url)
    if await Copier.write(link) is :copied { toasts.show("Link copied.") } else { @refused = link }
  }

  <button on.click={copy_link()}><Icon name={icons.link}/>"Copy link"</button>
  if @refused is some(link) { <ByHand link={link} on.close={@refused = none}/> }
}

view ByHand(link: Str, on.close) {
  <Dialog aria-label="Copy the link by hand" on.close={on.close()}>
    <form on.submit={on.close()}>
      <label>
        "This browser wouldn't copy the link, so please copy it by hand."
        <textarea
          aria-label="Link"
          readonly
          autofocus
          value={link}
          on.mount={select_on_focus(element)}
        ></textarea>
      </label>
      <footer><button>"Close"</button></footer>
    </form>
  </Dialog>
}

fn select_on_focus(field: HTMLTextAreaElement) {
  field.select()
  field.on_focus(_ => field.select())
}

// The buttons of a card that offers a link to its harvest, and what came of copying that.
import browser
import ./card_parts { focus_main_button }
import ./countryside { HarvestNumber }

// A test can't make the browser refuse to copy, but it can stand in for this.
pub port Copier {
  write(text: Str) within forever -> copied | refused
}

pub data WebCopier {}

pub WebCopier is Copier {
  fn write(self, text: Str) -> Copier.write {
    if await Clipboard.write(text) { :copied } else { :refused }
  }
}

type Copying = untried | copied | refused(link: Text)

pub view SharingFooter(number: HarvestNumber, children: view()) {
  var copying = Copying.untried

  action copy_link() {
    restart if running

    // Otherwise Space would copy the link again.
    focus_main_button()
    link = "{window.location.origin}{window.location.pathname}?harvest={number}"
    @copying = if await Copier.write(link) == :copied { :copied } else { :refused(link) }
  }

  <footer class="sharing">
    children()
    <button on.click={copy_link()}>"Copy link"</button>
  </footer>
  <p class="copying" role="status" on.pointerup={focus_main_button()}>
    match @copying {
      :untried => {}
      :copied => "Link copied."
      :refused(link) => {
        "Copy this by hand: "
        <span on.mount={window.get_selection()?.select_all_children(element)}>{link}</span>
      }
    }
  </p>
}

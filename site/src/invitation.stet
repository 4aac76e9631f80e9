// Follows the link that the page was opened by, if it was.
import browser
import router
import ./link { Step }
import ./long_harvest
import ./saved
import ./session

var refusal: Step? = none

// Why the link wasn't followed, for as long as that's true and no evening has started.
pub live complaint: Text? = match @refusal {
  some(:no_good) => "The link you opened is no good."
  some(:needs_star(number)) if not saved.record.is_long_harvest_open() => {
    "Harvest {number} needs a star on Sunday."
  }
  else => none
}

task follow_link {
  typed = router.query("harvest") else return

  // If the link stayed in the address, a reload would give a second try at the first evening.
  router.replace(Href.on_this_site(window.location.pathname) else "/")
  step = link.step_for(long_harvest.read_number(typed), saved.record, saved.harvest)
  match step {
    :begin(number) => session.begin_harvest(number)
    :ask(number) => session.suggest_harvest(number)
    :no_good | :needs_star(_) => {
      @refusal = step
      await until session.phase == :playing
      @refusal = none
    }
  }
}

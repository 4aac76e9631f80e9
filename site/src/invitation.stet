// Follows the link that the page was opened by, if it was.
import browser
import router
import ./countryside { HarvestNumber }
import ./link { Step }
import ./long_harvest
import ./saved
import ./session
import ./shared_harvest

var step: Step? = none

// The link's harvest, while that waits for an evening to be counted.
pub live waiting: HarvestNumber? = if @step is some(:wait(number)) { number } else { none }

// Why the link wasn't followed, for as long as that's true and no evening has started.
pub live complaint: Text? = match @step {
  some(:no_good) => "The link you opened is no good."
  some(:needs_star(number)) if not saved.record.is_long_harvest_open() => {
    "Harvest {number} needs a star on Sunday."
  }
  else => none
}

fn follow(number: HarvestNumber?, has_waited: Bool = false) {
  next = link.step_for(number, saved.record, shared_harvest.current, has_waited: has_waited)
  match next {
    :begin(named) => enter(named, is_asking: false)
    :ask(named) => enter(named, is_asking: true)
    :no_good | :needs_star(_) | :wait(_) => {}
  }

  @step = next
}

// This is a link's only way into the long harvest.
fn enter(number: HarvestNumber, is_asking: Bool) {
  proved require saved.record.stars_on(:sunday) >= 1

  if is_asking { session.suggest_harvest(number) } else { session.begin_harvest(number) }
}

task follow_at_load {
  typed = router.query("harvest") else return

  // If the link stayed in the address, a reload would give a second try at the first evening.
  router.replace(Href.on_this_site(window.location.pathname) else "/")
  await until shared_harvest.has_looked_round
  follow(long_harvest.read_number(typed))
}

// Session's tasks run first, so its news of the other tab doesn't replace the question.
task follow_after_waiting {
  run while @waiting is not none
    and shared_harvest.driving_page is none
    and session.outing is :long(_, _)

  await shared_harvest.wait_for_late_news()
  follow(@waiting, has_waited: true)
}

task stop_complaining {
  run while @complaint is not none and session.phase == :playing

  @step = none
}

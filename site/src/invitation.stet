// Follows the link that the page was opened by, if it was.
import browser
import router
import ./countryside { HarvestNumber }
import ./link { Step }
import ./long_harvest
import ./saved
import ./session

var step: Step? = none

// The link's harvest, while that waits for an evening to be counted.
pub live waiting: HarvestNumber? = if @step is some(:wait(number)) { number } else { none }

// Why the link wasn't followed, for as long as that's true and no evening has started.
pub live complaint: Text? = match @step {
  some(:no_good) => "The link you opened is no good."
  some(:needs_star(number)) if not saved.record.is_long_harvest_open() => {
    "Harvest {number} needs a star on Sunday."
  }
  else => none
}

fn follow(number: HarvestNumber?, has_waited: Bool = false) {
  next = link.step_for(number, saved.record, saved.harvest, has_waited: has_waited)
  match next {
    :begin(named) => enter(named, is_asking: false)
    :ask(named) => enter(named, is_asking: true)
    :no_good | :needs_star(_) | :wait(_) => {}
  }

  @step = next
}

// This is a link's only way into the long harvest.
fn enter(number: HarvestNumber, is_asking: Bool) {
  proved require saved.record.stars_on(:sunday) >= 1

  if is_asking { session.suggest_harvest(number) } else { session.begin_harvest(number) }
}

task follow_at_load {
  typed = router.query("harvest") else return

  // If the link stayed in the address, a reload would give a second try at the first evening.
  router.replace(Href.on_this_site(window.location.pathname) else "/")
  await until saved.has_looked_round
  follow(long_harvest.read_number(typed))
}

// Session's tasks run first, so its news of the other tab doesn't replace the question.
task follow_after_waiting {
  run while @waiting is not none and saved.driver is none and session.outing is :long(_, _)

  // A tab that can't save removes the saved harvest, and its news may come just after that.
  if saved.harvest is none { await sleep(500ms) }
  follow(@waiting, has_waited: true)
}

task stop_complaining {
  run while @complaint is not none and session.phase == :playing

  @step = none
}

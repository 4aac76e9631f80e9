// Follows the link that the page was opened by, if it was.
import browser
import router
import ./link
import ./long_harvest
import ./saved
import ./session

task follow_link {
  typed = router.query("harvest") else return

  // If the link stayed in the address, a reload would give a second try at the first evening.
  router.replace(Href.on_this_site(window.location.pathname) else "/")
  match link.step_for(long_harvest.read_number(typed), saved.record, saved.harvest) {
    :begin(number) => session.begin_harvest(number)
    :ask(number) => session.suggest_harvest(number)
    :no_good | :needs_star(_) => {}
  }
}

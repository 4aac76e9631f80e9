// What a link to a harvest does when it's opened.
import ./countryside { HarvestNumber }
import ./long_harvest { LongHarvest }
import ./record { Record }

pub type Step =
  | no_good
  | needs_star(HarvestNumber)
  | wait(HarvestNumber)
  | ask(HarvestNumber)
  | begin(HarvestNumber)

// `number` is none if the box would refuse it. `has_waited` says that an evening was being driven
// when the link was opened. Unless that was given up, another tab is now showing its result.
pub fn step_for(
  number: HarvestNumber?,
  record: Record,
  harvest: LongHarvest?,
  has_waited: Bool = false,
) -> Step {
  spec has_star = record.stars_on(:sunday) >= 1
  spec is_driven = harvest is some(held) and held.stage is :driven(_)
  spec must_ask = match harvest?.stage {
    some(:given_up) => false
    some(:waiting) => has_waited or harvest?.evening != 1
    else => has_waited
  }

  claim match result {
    :no_good => number is none
    :needs_star(named) => number == named and not has_star
    :wait(named) => number == named and has_star and is_driven
    :ask(named) => number == named and has_star and not is_driven and must_ask
    :begin(named) => number == named and has_star and not is_driven and not must_ask
  }

  // Nobody loses a score that could still grow without being asked, or bales that are on the road.
  claim if result is :begin(_) and harvest is some(held) {
    (held.lost >= 12 or held.score == 0) and held.driving_page() is none
  }

  named = number else return :no_good
  if not record.is_long_harvest_open() { return :needs_star(named) }
  if harvest?.driving_page() is not none { return :wait(named) }
  if has_waited and harvest?.stage != :given_up { return :ask(named) }
  if harvest is some(held) and not held.is_over() and held.evening > 1 { return :ask(named) }
  :begin(named)
}

// What a link to a harvest does when it's opened.
import ./countryside { HarvestNumber }
import ./long_harvest { LongHarvest }
import ./record { Record }

pub type Step = no_good | needs_star(HarvestNumber) | ask(HarvestNumber) | begin(HarvestNumber)

// `number` is none if the box would refuse it.
pub fn step_for(number: HarvestNumber?, record: Record, harvest: LongHarvest?) -> Step {
  spec has_star = record.stars_on(:sunday) >= 1
  spec is_under_way = harvest is some(held) and not held.is_over() and held.evening >= 2
  claim match result {
    :no_good => number is none
    :needs_star(named) => number == named and not has_star
    :ask(named) => number == named and has_star and is_under_way
    :begin(named) => number == named and has_star and not is_under_way
  }

  // Nobody loses a score that could still grow without being asked.
  claim if result is :begin(_) and harvest is some(held) { held.lost >= 12 or held.score == 0 }

  named = number else return :no_good
  if not record.is_long_harvest_open() { return :needs_star(named) }
  if harvest is some(held) and not held.is_over() and held.evening > 1 { return :ask(named) }
  :begin(named)
}

// The count of a long harvest, from one evening to the next, and the best score.
import json { Json }
import ./countryside { HarvestNumber, bales_on }

// The harvest ends after the evening that brings the losses to this.
pub const losses_to_end = 12

pub type EveningNumber = Size where it >= 1

// `driven` names the page that set off, which is the only one that can bring hay home.
pub type Stage = waiting | driven(Text) | ended | given_up

pub Stage is Json

// `evening` is the one that's next or being driven, or the last if the harvest is over.
pub type LongHarvest {
  pub readonly number: HarvestNumber,
  pub readonly evening: EveningNumber,
  pub readonly score: Size,
  pub readonly lost: Size,
  pub readonly stage: Stage,
}
  // Every bale of each evening that's over has been counted once, and no other has.
  claim @score + @lost
    == bales_through(if @stage is :ended | :given_up { @evening } else { @evening - 1 })
  claim (@stage is :ended | :given_up) == (@lost >= 12)

  // Nothing takes back a count, or brings an evening round again once the player has set off on it.
  claim every method {
    @score >= old @score and @lost >= old @lost and @number == old @number
  }
  claim every method {
    self == old self or match old @stage {
      :waiting => @stage is :driven(_) and @evening == old @evening
      :driven(_) => @stage is :ended | :given_up or @evening == old @evening + 1
      :ended | :given_up => false
    }
  }

pub LongHarvest is Json

// The harvest isn't at the stage that a move needs, since another tab has got there first.
pub data OutOfTurn {}

// The bales of all of the first `evenings`.
fn bales_through(evenings: Size) -> Int {
  growing = min(evenings, 8)
  3 * growing * (growing + 9) / 2 + 36 * (evenings - growing)
}

pub proof fn each_evening_adds_its_bales(evening: EveningNumber) {
  claim bales_through(0) == 0
  claim bales_through(evening) == bales_through(evening - 1) + min(15 + 3 * (evening - 1), 36)
}

pub fn LongHarvest.new(number: HarvestNumber) -> LongHarvest {
  LongHarvest { number, evening: 1, score: 0, lost: 0, stage: :waiting }
}

pub fn LongHarvest.is_over(self) -> Bool { @stage is :ended | :given_up }

pub fn LongHarvest.driving_page(self) -> Text? {
  if @stage is :driven(page) { page } else { none }
}

// `number` and `evening` are those of the valley that the page is showing.
pub fn LongHarvest.set_off(edit self, page: Str, number: Int, evening: Int) {
  claim succeeds == (old @stage == :waiting and @number == number and @evening == evening)
  claim self == if fails { old self } else { LongHarvest { ..old self, stage: :driven(page) } }

  if @stage != :waiting or @number != number or @evening != evening { fail OutOfTurn {} }
  @stage = :driven(page)
}

// Whatever wasn't delivered is lost.
pub fn LongHarvest.settle(edit self, page: Str, delivered: Int) {
  require @stage != :driven(page) or 0 <= delivered <= bales_on(@evening)
  claim succeeds == (old @stage == :driven(page))
  claim if fails {
    self == old self
  } else {
    @score == old @score + delivered
      and @lost == old @lost + bales_on(old @evening) - delivered
      and if @lost >= 12 {
        @stage == :ended
      } else {
        @stage == :waiting and @evening == old @evening + 1
      }
  }

  if @stage != :driven(page) { fail OutOfTurn {} }
  @score += delivered
  @lost += bales_on(@evening) - delivered
  if @lost >= losses_to_end {
    @stage = :ended
  } else {
    @stage = :waiting
    @evening += 1
  }
}

// All of the evening's bales are lost, even those at home.
pub fn LongHarvest.give_up(edit self, page: Str) {
  claim succeeds == (old @stage == :driven(page))
  claim @evening == old @evening and @score == old @score
  claim if fails {
    self == old self
  } else {
    @stage == :given_up and @lost == old @lost + bales_on(@evening)
  }

  if @stage != :driven(page) { fail OutOfTurn {} }
  @lost += bales_on(@evening)
  @stage = :given_up
}

pub data Best { score: Size, number: HarvestNumber }

pub Best is Json

pub fn higher(older: Best?, newer: Best?) -> Best? {
  claim (result?.score else 0) == max(older?.score else 0, newer?.score else 0)
  claim result == older or (result == newer and (newer?.score else 0) > (older?.score else 0))

  if (newer?.score else 0) > (older?.score else 0) { newer } else { older }
}

pub fn best_after(best: Best?, harvest: LongHarvest) -> Best? {
  claim (result?.score else 0) == max(best?.score else 0, harvest.score)
  claim if harvest.score > (best?.score else 0) {
    result?.number == harvest.number
  } else {
    result == best
  }

  higher(best, Best { score: harvest.score, number: harvest.number })
}

pub fn read_number(typed: Str) -> HarvestNumber? {
  HarvestNumber.of(try typed.trim().parse_digits(10))
}

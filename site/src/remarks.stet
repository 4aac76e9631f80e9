// A running commentary, which puts the cat's eyes and tail into words.
import ./cat
import ./game { Game }
import ./loads { Load }
import ./valley { Point }
import ./wagon { Wagon, full_interest }

pub type Tone = calm | good | bad

pub table Remark | tone: Tone | words: Str {
  idle           | :calm      | "Nothing has quite caught the cat’s eye."
  eyeing_cart    | :good      | "The cat is getting keen on an empty cart."
  eyeing_hay     | :bad       | "The cat is getting keen on the hay. Slow it down!"
  crouch_at_cart | :good      | "It’s going for a cart. Blow to save the cart, or let the cat have it."
  crouch_at_edge | :good      | "It’s going for a cart. Keep it out of the circle, or let the cat have it."
  crouch_at_hay  | :bad       | "It’s going for the hay. Keep it out of the circle!"
  playing        | :good      | "It’s playing with the cart. Let everything run!"
  pawing         | :good      | "It isn’t looking. Let everything run!"
  returning      | :calm      | "It’s going back to the ridge."
  finished       | :calm      | "That’s the last of the hay."
  dark           | :calm      | "Night has fallen."
}

pub fn about(game: Game) -> Remark {
  if game.is_over() {
    return if game.tally().traveling > 0 { :dark } else { :finished }
  }

  match game.cat.mood {
    :watching => about_watching(game)
    :crouching(spot, quarry) | :leaping(spot, quarry) => about_pounce(spot, quarry)
    :pawing(_, has_catch) => if has_catch { :playing } else { :pawing }
    :returning(_) => :returning
  }
}

// The cat won't follow a cart into the fields. When it aims as near them as it can, the cart may be
// in the circle already, and the horn would hold it there.
fn about_pounce(spot: Point, quarry: Load) -> Remark {
  if quarry != :empty { return :crouch_at_hay }
  if spot.x > cat.reach { :crouch_at_cart } else { :crouch_at_edge }
}

// This goes by interest and not by the gaze, which flits about too quickly to read.
fn about_watching(game: Game) -> Remark {
  at_hand = game.wagons.filter(it => it.fate == :rolling and valley.is_in_valley(it.place()))
  tempting = at_hand.filter(wagon => wagon.interest >= full_interest * 2 / 5)
  if tempting.any(wagon => wagon.is_loaded()) { return :eyeing_hay }
  if tempting.is_empty() { :idle } else { :eyeing_cart }
}

// A crouch is put down to the wagon that the cat chose, and nothing changes that until it lands.
pub proof fn names_the_quarry(before: Game, is_horn_blowing: Bool, after: Game) {
  require before.stepped(is_horn_blowing) == after and after.cat.is_pouncing()
  claim if before.cat.is_pouncing() { about(after) == about(before) }
  claim if not before.cat.is_pouncing() {
    after.gaze is some(target) and match after.wagons[target].load {
      :empty => about(after) is :crouch_at_cart | :crouch_at_edge
      :half | :full => about(after) == :crouch_at_hay
    }
  }
}

// Until it crouches, the line is about hay in the valley whose ring is two fifths full. Failing
// that, it's about a cart whose ring is.
pub proof fn puts_the_hay_first(game: Game) {
  require game.cat.mood == :watching and not game.is_over()
  claim (about(game) == :eyeing_hay)
    == any wagon in game.wagons { wagon.load != :empty and interest_at_hand(wagon) >= 40_000 }
  claim (about(game) == :idle) == every wagon in game.wagons { interest_at_hand(wagon) < 40_000 }
  claim about(game) is :eyeing_hay | :eyeing_cart | :idle
}

// Whichever line shows, it's never good news while a watching cat is keen on hay.
pub proof fn is_never_cheerful_with_hay_at_risk(game: Game, hay: Wagon) {
  require game.cat.mood == :watching and game.wagons.has(hay)
  require hay.load != :empty and interest_at_hand(hay) >= 40_000
  claim about(game).tone != :good
}

// A wagon that's gone, in the fields or in the yard is in no danger, however keen the cat was.
spec fn interest_at_hand(wagon: Wagon) -> Int {
  if wagon.fate == :rolling and 0 <= wagon.place().x < valley.fence_x { wagon.interest } else { 0 }
}

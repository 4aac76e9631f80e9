import random
import test_tabs { BrowserTab, css, wait }
import ./helpers { bales, is_blowing, start_game }

with test_tabs

test "a horn that's held through a pause or a fresh start still halts the wagons" {
  tab = start_game()
  tab.key_down("space")
  for key in each(["p", "p"], ["m", "r"]) { tab.press(key) }
  wait(6s)
  expect bales(tab) == ["15", "0", "0"] and is_blowing(tab)
}

// Each of the first four presses if it's up, and lets go if it's down.
type Move = space | mouse | finger_on_valley | finger_on_horn | pause | restart | help | leave

// What a player would say is going on. The page has been told to forget what's in `forgotten`.
data Hands { down: List<Move> = [], forgotten: List<Move> = [], is_paused: Bool = false }

fn put_down(tab: BrowserTab, hand: Move, is_paused: Bool) {
  match hand {
    :space => tab.key_down("space")
    :mouse => {
      tab.point_at(css("canvas"), 20.0, 20.0)
      tab.pointer_down()
    }
    :finger_on_horn if not is_paused => tab.finger_down("Horn", 40.0, 20.0, finger: 2)
    else => tab.finger_down(css("canvas"), 60.0, 20.0, finger: Int(hand) - 1)
  }
}

fn take_off(tab: BrowserTab, hand: Move) {
  match hand {
    :space => tab.key_up("space")
    :mouse => tab.pointer_up()
    else => tab.finger_up(finger: Int(hand) - 1)
  }
}

fn Hands.make(edit self, tab: BrowserTab, move: Move) {
  match move {
    :pause => {
      tab.press("p")
      @is_paused = not @is_paused
    }
    :restart => {
      tab.press("r")
      @is_paused = false
    }
    :help | :leave => {
      if move == :help { tab.press("?") } else { tab.hide() }
      if move == :help { tab.press("escape") } else { tab.show() }
      @forgotten = copy @down
      @is_paused = true
    }
    hand if @down.has(hand) => {
      take_off(tab, hand)
      @down.retain(other => other != hand)
      @forgotten.retain(other => other != hand)

      // Space may have pressed the button that carries on.
      if hand == :space and @is_paused { @is_paused = tab.is_visible("Paused") }
    }
    hand => {
      put_down(tab, hand, @is_paused)
      @down.push(hand)
    }
  }
}

// One long run of moves is far quicker than many short ones, which each need a new tab.
test "in play, the horn sounds just when a key, the mouse or a finger is holding it" {
  set_time_limit(3m)
  tab = start_game()

  // On an upright phone, a pause takes the horn's button away from under the finger.
  tab.resize(390, 800)
  var hands = Hands {}, rng = random.new(1)
  for _ in 0..200 {
    hands.make(tab, Move.all[rng.below(Move.all.size)])
    is_held = hands.down.any(hand => not hands.forgotten.has(hand))
    expect tab.is_visible("Paused") == hands.is_paused
    expect hands.is_paused or is_blowing(tab) == is_held
  }
}

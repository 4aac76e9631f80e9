import ./carter
import ./week { Day }

fn remarks_until_return(is_blowing: fn(Int) -> Bool) -> List<Remark> {
  var game = Day.monday.begin(), heard = List<Remark>()
  while heard.last() != :returning and not game.is_over() {
    game.step(is_blowing(game.ticks))
    if heard.last() != about(game) { heard.push(about(game)) }
  }

  heard
}

test "the commentary follows a pounce on the hay" {
  expect remarks_until_return(_ => false)
    == [:idle, :eyeing_hay, :crouch_at_hay, :pawing, :returning]
}

test "the commentary follows a pounce on a cart" {
  heard = remarks_until_return(ticks => carter.is_blowing(:monday, ticks))
  expect heard[heard.size - 4..] == [:eyeing_cart, :crouch_at_cart, :playing, :returning]
}

test "a crouch is always put down to the wagon that the cat chose" (
  day: Day,
  blast: u8,
  pause: u8,
) {
  var game = day.begin(), is_after_hay = false
  while not game.is_over() {
    game.step(game.ticks % (Int(blast) + pause + 1) < blast)
    if game.gaze is some(target) { is_after_hay = game.wagons[target].is_loaded() }
    if game.gaze is not none and game.cat.is_pouncing() {
      expect about(game) == if is_after_hay { Remark.crouch_at_hay } else { Remark.crouch_at_cart }
    }
  }
}

// The evening that's on the screen.
import ./loads { ticks_per_second }
import ./week { Day }

pub var day = Day.monday
pub var game = Day.monday.begin()

// The part of a tick that has passed, but not yet been played.
var ticks_owed = 0.0

pub fn pass(seconds: F64) {
  @ticks_owed += seconds * F64(ticks_per_second)
  while @ticks_owed >= 1.0 {
    @ticks_owed -= 1.0
    @game.step(false)
  }
}

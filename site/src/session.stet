// The evening that's on the screen.
import ./week { Day }

pub var day = Day.tuesday
pub var game = Day.tuesday.begin()

// The old carter, who plays an evening to show how it's done. He has only the horn, as the player
// has. His tunes were found by `find_tune`, in carter.tests.
import ./week { Day }

// He changes his mind no faster than a hand could follow.
pub const beat_ticks = 24

// Each # is a beat of the horn, and each dot is a beat of silence.
table tune(day: Day) -> Str {
  :monday    => "....#...#...#...#..#....................#......#..#........#..#...#............."
  :tuesday   => "..#...#..#...#...................#.#....#....#...#..#..#..............."
  :wednesday => ".........#..#.....................................##..#..............."
  :thursday  => "..........#....#............................#...#....#....#....#..#............."
  :friday    => "....#..#...#...#......#........................#.#.........................#...#."
  :saturday  => "..........##......#....#..................#...#........#...#...............#.#..."
  :sunday    => "........#...#..#...#..................#....#...#...#.....#.....#..#......................"
}

pub fn is_blowing(day: Day, ticks: Int) -> Bool { tune(day).bytes.get(ticks / beat_ticks) == '#' }

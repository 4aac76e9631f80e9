// The old carter, who plays an evening to show how it's done. He has only the horn, as the player
// has. His tunes for the week were found by `find_tune`, in carter.tests.
import ./game { Game }
import ./remarks
import ./valley { Valley }
import ./week { Day }

// Each # in `notes` is a beat of the horn, and each dot is a beat of silence. After the last, the
// horn stays quiet unless the tune repeats.
pub data Tune { beat_ticks: Int, notes: Text, repeats: Bool = false }
  where @beat_ticks > 0 and (@notes.size > 0 or not @repeats)

// What Monday's advice teaches: half a second of horn, and then a second of quiet.
pub const mondays_pace = Tune { beat_ticks: 30, notes: "#..", repeats: true }

pub fn Tune.is_blowing(self, ticks: Int) -> Bool {
  beat = ticks / @beat_ticks
  @notes.bytes.get(if @repeats { beat % @notes.size } else { beat }) == '#'
}

// The game at its end, if this tune is played on the horn.
pub fn Tune.played(self, start: Game) -> Game {
  claim result.is_over() and result.setting == start.setting and result.bales == start.bales
  claim result == @game_after(start, result.ticks - start.ticks)

  var game = copy start
  while not game.is_over() {
    invariant game.setting == start.setting and game.bales == start.bales
    invariant game.ticks >= start.ticks and game == @game_after(start, game.ticks - start.ticks)

    game.step(@is_blowing(game.ticks))
  }

  game
}

pub spec fn Tune.game_after(self, start: Game, ticks: Int) -> Game {
  if ticks <= 0 { return start }
  before = @game_after(start, ticks - 1)
  before.stepped(@is_blowing(before.ticks))
}

// A valley, with the carter's tune that wins it.
pub data Course { valley: Valley, tune: Tune }

// He changes his mind no faster than a hand could follow.
pub const beat_ticks = 24

table tune(day: Day) -> Str {
  :monday    => "....#...#...#...#..#....................#......#..#........#..#...#............."
  :tuesday   => "..#...#..#...#...................#.#....#....#...#..#..#..............."
  :wednesday => ".........#..#.....................................##..#..............."
  :thursday  => "..........#....#............................#...#....#....#....#..#............."
  :friday    => "....#..#...#...#......#........................#.#.........................#...#."
  :saturday  => "..........##......#....#..................#...#........#...#...............#.#..."
  :sunday    => "........#...#..#...#..................#....#...#...#.....#.....#..#......................"
}

pub fn tune_for(day: Day) -> Tune { Tune { beat_ticks, notes: tune(day) } }

// In a valley that's new to him he follows Wednesday's advice, glancing at the line every half
// second. So where his tune wins, a player who watches the cat has a good chance too.
pub fn improvise(start: Game) -> Tune {
  var game = copy start, made = Tune { beat_ticks: mondays_pace.beat_ticks, notes: "" }
  while not game.is_over() {
    made.notes += if remarks.about(game) == :eyeing_hay { mondays_pace.notes } else { "." }
    while not game.is_over() and game.ticks < made.notes.size * made.beat_ticks {
      game.step(made.is_blowing(game.ticks))
    }
  }

  made
}

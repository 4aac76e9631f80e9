// The evening that's on the screen, and the hands that are on the horn.
import ./loads { ticks_per_second }
import ./saved
import ./week { Day }

pub type Phase = briefing | playing | paused | finished

// The horn sounds for as long as any key or finger holds it.
pub type Grip = key(Text) | pointer(Int)

// The last moment of an evening stays in view for this long before the result covers it.
const lingering_ticks = 90

pub var phase = Phase.briefing
pub var day = saved.record.day_to_play()
pub var game = @day.begin()

// This changes whenever `game` is replaced by a new one.
pub var attempt = 0

var grips: List<Grip> = []
var ticks_since_end = 0

// The part of a tick that has passed, but not yet been played.
var ticks_owed = 0.0

pub live is_blowing = @phase == :playing and not @game.is_over() and not @grips.is_empty()

pub fn open(chosen: Day) {
  @day = chosen
  @game = chosen.begin()
  @attempt += 1
  @ticks_since_end = 0
  enter(:briefing)
}

pub fn start() {
  open(@day)
  enter(:playing)
}

pub fn pause() {
  if @phase == :playing and not @game.is_over() { enter(:paused) }
}

pub fn resume() {
  if @phase == :paused { enter(:playing) }
}

fn enter(next: Phase) {
  @phase = next
  @grips.clear()
}

pub fn hold(grip: Grip) {
  if @phase == :playing and not @grips.has(grip) { @grips.push(grip) }
}

pub fn let_go(grip: Grip) { @grips.retain(other => other != grip) }

pub fn pass(seconds: F64) {
  if @phase is :briefing | :paused { return }
  @ticks_owed += seconds * F64(ticks_per_second)
  while @ticks_owed >= 1.0 {
    @ticks_owed -= 1.0
    tick()
  }
}

fn tick() {
  @game.step(@is_blowing)
  if @phase == :playing and @game.is_over() {
    if @ticks_since_end == 0 { saved.note(@day, @game.tally().delivered) }
    @ticks_since_end += 1
    if @ticks_since_end >= lingering_ticks { enter(:finished) }
  }
}

// A key that's let go in another window is never reported, and nobody is minding the cat.
task pause_when_away {
  loop {
    await Window.wait_for(["blur", "visibilitychange"])
    pause()
  }
}

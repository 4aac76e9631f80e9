// The evening that's on the screen, and the hands that are on the horn.
import ./carter
import ./loads { ticks_per_second }
import ./saved
import ./sound/cues
import ./sound/speaker { Speaker }
import ./week { Day }

pub type Phase = briefing | studying | playing | paused | finished

pub type Driver = player | carter

// The horn sounds for as long as any key or finger holds it, even through a pause or a new start.
pub type Grip = key(Text) | pointer(Int)

// The last moment of an evening stays in view for this long before the result covers it.
const lingering_ticks = 90

pub var phase = Phase.briefing
pub var driver = Driver.player
pub var day = saved.record.day_to_play()
pub var game = @day.begin()

// This changes whenever `game` is replaced by a new one.
pub var attempt = 0

var grips: List<Grip> = []
var ticks_since_end = 0

// The part of a tick that has passed, but not yet been played.
var ticks_owed = 0.0

pub live has_the_horn = @phase == :playing and @driver == :player

pub live is_blowing = @phase == :playing and not @game.is_over() and match @driver {
  :player => not @grips.is_empty()
  :carter => carter.is_blowing(@day, @game.ticks)
}

// From the moment that the player's result can't change, it's in the record.
tested claim if @driver == :player and (@game.is_over() or @game.tally().traveling == 0) {
  saved.record.best_on(@day) >= @game.tally().delivered
}

pub fn open(chosen: Day) {
  @day = chosen
  @game = chosen.begin()
  @attempt += 1
  @ticks_since_end = 0
  @phase = :briefing
}

pub fn start(who: Driver = :player) {
  open(@day)
  @driver = who
  @phase = :playing
}

// Puts the briefing aside to show the whole valley, or brings it back.
pub fn switch_study() {
  match @phase {
    :briefing => @phase = :studying
    :studying => @phase = :briefing
    else => {}
  }
}

pub fn pause() {
  if @phase == :playing and not @game.is_over() { @phase = :paused }
}

pub fn resume() {
  if @phase == :paused { @phase = :playing }
}

// For when the player turns to another window or to the help, where letting go may not be reported.
pub fn step_away() {
  pause()
  @grips.clear()
}

pub fn hold(grip: Grip) {
  if not @grips.has(grip) { @grips.push(grip) }
}

pub fn let_go(grip: Grip) { @grips.retain(other => other != grip) }

pub fn pass(seconds: F64) {
  @ticks_owed += seconds * F64(ticks_per_second)
  while @ticks_owed >= 1.0 {
    @ticks_owed -= 1.0
    if @phase is :playing | :finished { tick() }
  }
}

fn tick() {
  before = copy @game
  @game.step(@is_blowing)
  if saved.is_sound_on {
    for cue in cues.between(before, @game) { Speaker.play(cue) }
  }

  if @driver == :player and @game.is_settled() and not before.is_settled() {
    saved.note(@day, @game.tally().delivered)
  }

  if @phase != :playing or not @game.is_over() { return }
  @ticks_since_end += 1
  if @ticks_since_end < lingering_ticks { return }
  if @driver == :player { @phase = :finished } else { open(@day) }
}

task sound_the_horn {
  restart on @is_blowing, saved.is_sound_on

  Speaker.set_horn(@is_blowing and saved.is_sound_on)
}

task pause_when_away {
  loop {
    await Window.wait_for(["blur", "visibilitychange"])
    step_away()
  }
}

// The evening that's on the screen, and the hands that are on the horn.
import ./carter { Course }
import ./countryside { HarvestNumber }
import ./game { Game }
import ./loads { ticks_per_second }
import ./long_harvest { EveningNumber }
import ./saved
import ./shared_harvest
import ./sound/cues
import ./sound/speaker { Speaker }
import ./this_page
import ./week { Day }

// An evening of the week, or of a long harvest.
pub type Outing = day(Day) | long(number: HarvestNumber, evening: EveningNumber)

// In `choosing`, the page asks for a harvest's number, over the first valley of one it suggests.
pub type Phase = choosing | briefing | studying | playing | paused | finished

pub type Driver = player | carter

// The horn sounds for as long as any key or finger holds it, even through a pause or a new start.
pub type Grip = key(Text) | pointer(Int)

// The last moment of an evening stays in view for this long before the result covers it.
const lingering_ticks = 90

pub var phase = Phase.briefing
pub var driver = Driver.player
pub var outing = first_outing()
pub var course = course_of(@outing)
pub var game = Game.begin_in(@course.valley)

// Whether the card is asking if the player means to give up.
pub var is_asking_to_give_up = false

// This changes whenever `game` is replaced by a new one.
pub var attempt = 0

// The player's finished evening of a long harvest, which comes back when the carter has done.
var set_aside: Game? = none

var grips: List<Grip> = []
var ticks_since_end = 0

// The part of a tick that has passed, but not yet been played.
var ticks_owed = 0.0

pub live has_the_horn = @phase == :playing and @driver == :player

// From setting off on an evening of the long harvest until its result is settled.
pub live is_committed = shared_harvest.driving_page == this_page.name

pub live is_blowing = @phase == :playing and not @game.is_over() and match @driver {
  :player => not @grips.is_empty()
  :carter => @course.tune.is_blowing(@game.ticks)
}

// From the moment that the player's result can't change, it's in the record.
tested claim if @driver == :player and (@game.is_over() or @game.tally().traveling == 0) {
  if @outing is :day(day) { saved.record.best_on(day) >= @game.tally().delivered }
}

// An evening that this page has set off on stays on the screen until it's counted.
tested claim if @is_committed {
  @outing is :long(_, _)
    and @driver == :player
    and @phase is :playing | :paused
    and not @game.is_settled()
}

// An evening stands still while the player is asked about giving it up.
tested claim if @is_asking_to_give_up { @phase != :playing }

fn first_outing() -> Outing {
  if saved.record.is_long_harvest_open() and shared_harvest.current is some(harvest) {
    return :long(harvest.number, harvest.evening)
  }

  :day(saved.record.day_to_play())
}

fn course_of(chosen: Outing) -> Course {
  match chosen {
    :day(day) => Course { valley: day.valley(), tune: carter.tune_for(day) }
    :long(number, evening) => countryside.course_for(number, evening)
  }
}

pub fn open(chosen: Outing) {
  if chosen != @outing { @course = course_of(chosen) }
  @outing = chosen
  @game = Game.begin_in(@course.valley)
  @attempt += 1
  @ticks_since_end = 0
  @is_asking_to_give_up = false
  @phase = :briefing
}

// Shows the long harvest as it now stands.
pub fn open_harvest() {
  harvest = shared_harvest.current else return choose_harvest()
  open(:long(harvest.number, harvest.evening))
}

pub fn choose_harvest() { suggest_harvest(1 + Random.below(9999)) }

pub fn suggest_harvest(number: HarvestNumber) {
  open(:long(number, 1))
  @phase = :choosing
}

pub fn begin_harvest(number: HarvestNumber) {
  shared_harvest.begin(number)
  open_harvest()
}

pub fn set_off() {
  if @outing is :long(number, evening) and not shared_harvest.set_off(number, evening) {
    return open_harvest()
  }

  start(:player)
}

pub fn ask_to_give_up() { @is_asking_to_give_up = true }

pub fn stop_asking() { @is_asking_to_give_up = false }

pub fn give_up() {
  if not @is_asking_to_give_up { return }
  shared_harvest.give_up()
  open_harvest()
}

// An evening of the long harvest gets only one try.
pub fn start_again() {
  if @outing is :day(_) { start(:player) }
}

pub fn watch_carter() {
  @set_aside = if @outing is :long(_, _) and @phase == :finished { copy @game } else { none }
  start(:carter)
}

pub fn stop_watching() {
  open(@outing)
  @game = @set_aside.take() else return
  @driver = :player
  @phase = :finished
}

fn start(who: Driver) {
  open(@outing)
  @driver = who
  @phase = :playing
}

// Puts the briefing aside to show the whole valley, or brings it back.
pub fn switch_study() {
  match @phase {
    :briefing => @phase = :studying
    :studying => @phase = :briefing
    else => {}
  }
}

pub fn pause() {
  if @phase == :playing and not @game.is_over() { @phase = :paused }
}

pub fn resume() {
  if @phase == :paused { @phase = :playing }
}

// For when the player turns to another window or to the help, where letting go may not be reported.
pub fn step_away() {
  pause()
  @grips.clear()
}

pub fn hold(grip: Grip) {
  if not @grips.has(grip) { @grips.push(grip) }
}

pub fn let_go(grip: Grip) { @grips.retain(other => other != grip) }

pub fn pass(seconds: F64) {
  @ticks_owed += seconds * F64(ticks_per_second)
  while @ticks_owed >= 1.0 {
    @ticks_owed -= 1.0
    if @phase is :playing | :finished { tick() }
  }
}

fn tick() {
  before = copy @game
  @game.step(@is_blowing)
  if saved.is_sound_on {
    for cue in cues.between(before, @game) { Speaker.play(cue) }
  }

  if @driver == :player and @game.is_settled() and not before.is_settled() {
    delivered = @game.tally().delivered
    match @outing {
      :day(day) => saved.note(day, delivered)
      :long(_, _) => if not shared_harvest.settle(delivered) { return open_harvest() }
    }
  }

  if @phase != :playing or not @game.is_over() { return }
  @ticks_since_end += 1
  if @ticks_since_end < lingering_ticks { return }
  if @driver == :player { @phase = :finished } else { stop_watching() }
}

// shared_harvest.stet says how a change gets here from another tab.
task follow_other_tabs {
  restart on shared_harvest.outside_changes

  if @outing is :long(_, _) and not @is_committed { open_harvest() }
}

// The page couldn't know of this as it chose its first outing.
task open_on_an_unsaved_evening {
  await until shared_harvest.has_looked_round
  if first_outing() is :long(_, _) and @outing is :day(_) { open_harvest() }
}

task sound_the_horn {
  restart on @is_blowing, saved.is_sound_on

  Speaker.set_horn(@is_blowing and saved.is_sound_on)
}

task pause_when_away {
  loop {
    await Window.wait_for(["blur", "visibilitychange"])
    step_away()
  }
}

// What's kept in the browser between visits.
import browser
import json { Json }
import storage
import ./countryside { HarvestNumber }
import ./long_harvest { Best, LongHarvest, OutOfTurn }
import ./record { Record }
import ./this_page
import ./unsaved { Unsaved }
import ./week { Day }

const record_key = "hay-past-the-cat.record"
const harvest_key = "hay-past-the-cat.harvest"
const best_key = "hay-past-the-cat.best"

// After a failed save a slot stops hearing other tabs, and its `change` won't save over their work.
// So each change starts from what this reads.
fn newest<T: Json + Owned>(key: Str) -> T? { json.try_decode<T>(try Storage.get(:local, key)) }

// A slot's `set` leaves damaged text alone unless the value changes, so this empties it first.
fn overwrite<T: Json + Copy + Owned>(slot: storage.slot<T>, value: T, empty: T) {
  slot.read_again()
  if slot.is_unreadable { slot.set(empty) }
  slot.set(value)
}

live record_slot = storage.slot(record_key, Record {}, shows_notice: false)

// If the browser won't save, this still lets the week go on until the page is closed.
var this_visit = Record {}

pub live record = @record_slot.value.merged(@this_visit)
pub live is_record_unsaved = @record_slot.has_failed

pub fn note(day: Day, delivered: Int) {
  @this_visit = (newest<Record>(record_key) else Record {}).merged(@record)
  @this_visit.note(day, delivered)
  overwrite(@record_slot, @this_visit, empty: Record {})
}

// Each of these has its own slot, so that damage to one costs nothing else.
live harvest_slot = storage.slot<LongHarvest?>(harvest_key, none, shows_notice: false)
live best_slot = storage.slot<Best?>(best_key, none, shows_notice: false)

// This goes up whenever another tab changes the harvest.
pub var outside_changes = 0

// A tab that can't save the harvest removes the saved copy. So if there is one, it's the newer.
var saved_copy = newest<LongHarvest>(harvest_key)
var unsaved_copy: Unsaved? = none
pub live is_harvest_unsaved = @saved_copy is none and @unsaved_copy is not none

pub live harvest = @saved_copy else @unsaved_copy?.harvest
pub live best = @best_slot.value
pub live is_best_unsaved = @best_slot.has_failed

// Drops whatever harvest there was, unless one of its evenings is being driven.
pub fn begin_harvest(number: HarvestNumber) -> Bool {
  change_harvest(it => {
    if it?.driver() is not none { fail OutOfTurn {} }
    it = LongHarvest(number)
  })
}

pub fn set_off(number: Int, evening: Int) -> Bool {
  name = copy this_page.name
  make_move(it => it.set_off(name, number, evening))
}

pub fn settle(delivered: Int) -> Bool {
  name = copy this_page.name
  make_move(it => it.settle(name, delivered))
}

pub fn give_up() {
  quitter = @driver else return
  _ = make_move(it => it.give_up(quitter))
}

// The page that's driving an evening, which other tabs were told before its first tick.
pub live driver = @harvest?.driver()

var driver_at_load = @driver

// An evening whose page has been closed or reloaded is given up by whichever page finds it.
task give_up_for_a_closed_page {
  restart on @driver

  other = @driver else return
  if other == this_page.name { return }
  if await this_page.outlive(other) {
    give_up_in_turn(copy other)
  } else if other == @driver_at_load {
    _ = make_move(it => it.give_up(other))
  }
}

// Every tab finds it at once, and a late one would undo a link that the first had let go ahead.
action give_up_in_turn(closed: Text) {
  overlap if running

  await this_page.take_turn("after-{closed}", () => _ = make_move(it => it.give_up(closed)))
}

fn make_move(move: pure fn(edit LongHarvest) fails OutOfTurn) -> Bool {
  change_harvest(it => if edit it is some(under_way) {
    move(edit under_way)
  } else {
    fail OutOfTurn {}
  })
}

// The change is tried on the newest harvest, which this tab may not have heard of. If it's refused,
// that's what `harvest` then holds.
fn change_harvest(change: pure fn(edit LongHarvest?) fails OutOfTurn) -> Bool {
  catch_up()
  var changed = copy @harvest
  change(edit changed) catch _ { return false }
  @harvest_slot.set(changed)
  if @harvest_slot.has_failed and changed is some(harvest) {
    news = Unsaved { changes: (@unsaved_copy?.changes else 0) + 1, harvest }
    unsaved.tell_open_tabs(news)
    @unsaved_copy = news

    // What's saved is now out of date, and after a reload would offer an evening a second time.
    _ = Storage.set(:local, harvest_key, none)
    @saved_copy = none
  } else {
    @unsaved_copy = none
    @saved_copy = changed
  }

  save_best()
  true
}

live other_tabs = storage.watch(harvest_key, on.outside_change: catch_up())

fn catch_up() {
  found = newest<LongHarvest>(harvest_key)
  if found == @saved_copy { return }
  if found is not none { @unsaved_copy = none }
  @saved_copy = found
  @outside_changes += 1
  if @best_slot.has_failed { save_best() }
}

// The best is saved here too, so that this tab never shows one that's below the harvest's score.
fn hear(news: Unsaved) {
  if not news.replaces(@unsaved_copy) { return }
  @unsaved_copy = news
  @outside_changes += 1
  save_best()
}

task hear_open_tabs {
  channel = unsaved.channel else return
  channel.on_message(message => if unsaved.read(message) is some(news) { hear(news) })
  await until false
}

// Only the driver does this. Another tab's copy could be stale, and offer an evening again.
task show_an_unsaved_evening {
  run while @driver == this_page.name

  if @unsaved_copy is some(driven) { await unsaved.show_new_tabs(driven) }
}

// Until this is true, another tab may be driving an evening that this one doesn't know of.
pub var has_looked_round = false

task look_for_an_unsaved_evening {
  if @harvest is none {
    for driven in await unsaved.shown() {
      if @harvest is none { hear(driven) }
    }
  }

  @has_looked_round = true
}

fn save_best() {
  counted = @harvest else return
  highest = long_harvest.best_after(long_harvest.higher(@best, newest<Best>(best_key)), counted)
  if highest is not none { overwrite(@best_slot, highest, empty: none) }
}

live sound_slot = storage.slot("hay-past-the-cat.sound", true, shows_notice: false)

pub live is_sound_on = @sound_slot.value
pub live is_sound_unsaved = @sound_slot.has_failed

pub fn switch_sound() { @sound_slot.set(not @is_sound_on) }

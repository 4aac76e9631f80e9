// What's kept in the browser between visits. Each thing has its own slot, so that damage to one
// costs nothing else.
import json { Json }
import storage
import ./long_harvest { Best, LongHarvest }
import ./record { Record }
import ./week { Day }

const record_key = "hay-past-the-cat.record"
const best_key = "hay-past-the-cat.best"
pub const harvest_key = "hay-past-the-cat.harvest"

// After a failed save a slot stops hearing other tabs, and its `change` won't save over their work.
// So each change starts from what this reads.
fn newest<T: Json + Owned>(key: Str) -> T? { json.try_decode<T>(try Storage.get(:local, key)) }

// A slot's `set` leaves damaged text alone unless the value changes, so this empties it first.
fn overwrite<T: Json + Copy + Owned>(slot: storage.slot<T>, value: T, empty: T) {
  slot.read_again()
  if slot.is_unreadable { slot.set(empty) }
  slot.set(value)
}

live record_slot = storage.slot(record_key, Record {}, shows_notice: false)

// If the browser won't save, this still lets the week go on until the page is closed.
var this_visit = Record {}

pub live record = @record_slot.value.merged(@this_visit)
pub live is_record_unsaved = @record_slot.has_failed

pub fn note(day: Day, delivered: Int) {
  @this_visit = (newest<Record>(record_key) else Record {}).merged(@record)
  @this_visit.note(day, delivered)
  overwrite(@record_slot, @this_visit, empty: Record {})
}

live best_slot = storage.slot<Best?>(best_key, none, shows_notice: false)

pub live best = @best_slot.value
pub live is_best_unsaved = @best_slot.has_failed

pub fn note_score(harvest: LongHarvest) {
  highest = long_harvest.best_after(long_harvest.higher(@best, newest<Best>(best_key)), harvest)
  if highest is not none { overwrite(@best_slot, highest, empty: none) }
}

// shared_harvest.stet holds the harvest, and is the only file that uses these. Saves go through a
// slot since that sets damaged text aside, and has Stet check that old saves can still be read.
live harvest_writer = storage.slot<LongHarvest?>(harvest_key, none, shows_notice: false)

pub fn read_harvest() -> LongHarvest? { newest<LongHarvest>(harvest_key) }

// Gives false if the browser wouldn't save it.
pub fn write_harvest(harvest: LongHarvest) -> Bool {
  @harvest_writer.set(harvest)
  not @harvest_writer.has_failed
}

pub fn remove_harvest() { _ = Storage.set(:local, harvest_key, none) }

live sound_slot = storage.slot("hay-past-the-cat.sound", true, shows_notice: false)

pub live is_sound_on = @sound_slot.value
pub live is_sound_unsaved = @sound_slot.has_failed

pub fn switch_sound() { @sound_slot.set(not @is_sound_on) }

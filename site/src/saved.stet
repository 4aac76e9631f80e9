// What's kept in the browser between visits.
import storage
import ./record { Record }
import ./week { Day }

live record_slot = storage.slot("hay-past-the-cat.record", Record {})

// If the browser won't save, this still lets the week go on until the page is closed.
var this_visit = Record {}

pub live record = @record_slot.value.merged(@this_visit)

pub fn note(day: Day, delivered: Int) {
  @this_visit.note(day, delivered)
  @record_slot.change(it => it.note(day, delivered))
}

live sound_slot = storage.slot("hay-past-the-cat.sound", true)

pub live is_sound_on = @sound_slot.value

pub fn switch_sound() { @sound_slot.set(not @is_sound_on) }

// What's kept in the browser between visits.
import storage
import ./record { Record }
import ./week { Day }

live record_slot = storage.slot("hay-past-the-cat.record", Record {}, shows_notice: false)

// If the browser won't save, this still lets the week go on until the page is closed.
var this_visit = Record {}

pub live record = @record_slot.value.merged(@this_visit)

pub fn note(day: Day, delivered: Int) {
  @this_visit.note(day, delivered)
  @record_slot.change(it => it.note(day, delivered))
}

live sound_slot = storage.slot("hay-past-the-cat.sound", true, shows_notice: false)

pub live is_sound_on = @sound_slot.value

pub fn switch_sound() { @sound_slot.set(not @is_sound_on) }

// What to tell the player, if the browser refused the latest save of either.
pub live warning = warning_for(@record_slot.has_failed, @sound_slot.has_failed)

table warning_for(has_record_failed: Bool, has_sound_failed: Bool) -> Text? {
  true  | true  => "Your stars and sound setting couldn’t be saved."
  true  | false => "Your stars couldn’t be saved."
  false | true  => "Your sound setting couldn’t be saved."
  false | false => none
}

// A harvest that the browser wouldn't save, and how other tabs learn of it without storage.
import browser
import json { Json }
import ./long_harvest { LongHarvest }
import ./this_page

// `changes` counts those in a row that couldn't be saved, in any tab.
pub data Unsaved { changes: Int, harvest: LongHarvest }

Unsaved is Json

// Tabs can change it at the same moment, as two that have links waiting do. The copy that has gone
// furthest then wins in each. A first change starts the count again, since its tab may be too new
// to have heard of the others.
pub fn Unsaved.replaces(self, held: Unsaved?) -> Bool {
  other = held else return true
  @changes == 1 or (@changes, json.encode(self)) > (other.changes, json.encode(other))
}

const topic = "hay-past-the-cat.unsaved"

pub var channel = open_channel()

// A browser that refuses storage may refuse this too.
fn open_channel() -> BroadcastChannel? {
  if not window.supports("BroadcastChannel") { return none }
  BroadcastChannel(topic) catch _ { none }
}

pub fn tell_open_tabs(news: Unsaved) {
  if @channel is some(channel) { channel.post_message(json.encode(news)) }
}

pub fn read(message: MessageEvent) -> Unsaved? {
  json.try_decode<Unsaved>(try message.data?.as_text())
}

// For as long as this waits, a page that opens can read the harvest in the name of a lock. That
// works while this page is frozen, and ends when it's closed.
pub fn show_new_tabs(driven: Unsaved) { await this_page.hold("{topic}{json.encode(driven)}") }

pub fn shown() -> List<Unsaved> {
  names = await this_page.locks_held()
  names.filter_map(name => json.try_decode<Unsaved>(try name.strip_prefix(topic)))
}

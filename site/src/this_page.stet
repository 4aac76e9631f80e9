// Tells this page from those in other tabs, and from itself after a reload.
import browser
import page

pub var name = page.uuid()

task hold_own_lock { await hold(lock_of(@name)) }

// The browser lets go when the caller is stopped, and however the page ends, even in a crash.
pub fn hold(lock: Str) {
  if not has_locks() { return }
  _ = await navigator.locks.request(lock, _ => await until false) catch _ { return }
}

// The names of the locks that any of the site's pages holds.
pub fn locks_held() -> List<Text> {
  if not has_locks() { return [] }
  locks = await navigator.locks.query() catch _ { return [] }
  (locks.held else []).filter_map(lock => lock.name)
}

fn lock_of(owner: Str) -> Text { "hay-past-the-cat.{owner}" }

// Gives true once the other page has closed, and false at once if the browser can't tell.
pub fn outlive(other: Str) -> Bool {
  if not has_locks() { return false }
  _ = await navigator.locks.request(lock_of(other), _ => {}) catch _ { return false }
  true
}

// Pages that do the same job do it one at a time.
pub fn take_turn(job: Str, work: fn()) {
  _ = await navigator.locks.request(lock_of(job), _ => await work()) catch _ { return }
}

// Only a page that's served securely has them.
fn has_locks() -> Bool { navigator.supports("locks") }

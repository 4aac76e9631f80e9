// Tells this page from those in other tabs, and from itself after a reload.
import browser
import page

pub var name = page.uuid()

// The browser lets go of a page's lock however that ends, even in a crash.
task hold_lock {
  if not has_locks() { return }
  _ = await navigator.locks.request(lock_of(@name), _ => await until false) catch _ { return }
}

fn lock_of(owner: Str) -> Text { "hay-past-the-cat.{owner}" }

// Gives true once the other page has closed, and false at once if the browser can't tell.
pub fn outlive(other: Str) -> Bool {
  if not has_locks() { return false }
  _ = await navigator.locks.request(lock_of(other), _ => {}) catch _ { return false }
  true
}

// Only a page that's served securely has them.
fn has_locks() -> Bool { navigator.supports("locks") }

// Tells this page from those in other tabs, and from itself after a reload.
import page

pub var name = page.uuid()

test "of two unsaved changes that cross, both tabs keep the same one" {
  left = Unsaved { changes: each(2, 3, 10), harvest: LongHarvest(each(7, 8, 4321)) }
  right = Unsaved { changes: each(2, 3, 10), harvest: LongHarvest(each(7, 8, 4321)) }
  expect left == right or left.replaces(right) != right.replaces(left)
  expect left.changes <= right.changes or left.replaces(right)
  expect Unsaved { ..left, changes: 1 }.replaces(right) and left.replaces(none)
}

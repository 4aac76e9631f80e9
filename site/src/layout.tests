import test_tabs { BrowserTab, css }
import ./helpers { open_game }

with test_tabs

fn is_on_screen(tab: BrowserTab, target: Str, height: Int) -> Bool {
  box = tab.bounding_box(target)
  box.y >= 0.0 and box.y + box.height <= F64(height)
}

test "the valley, the tally and the horn all fit, on a phone, a tablet or a laptop" {
  (width, height) = each((360, 667), (667, 375), (844, 390), (768, 1024), (1366, 650))
  tab = open_game()
  tab.resize(width, height)
  expect is_on_screen(tab, "Set off", height) and not tab.overflows_horizontally(css("html"))
  tab.click("Set off")
  parts = [css("header"), css("canvas"), css(".bales"), css(".supplies"), css(".horn")]
  for index, part in parts {
    expect is_on_screen(tab, part, height)
    expect not parts[0..index].any(
      other => tab.bounding_box(other).overlaps(tab.bounding_box(part))
    )
  }

  expect not tab.overflows_horizontally(css("html"))
}

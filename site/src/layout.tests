import test_tabs { BoundingBox, BrowserTab, becomes_true, css, role, wait }
import ./helpers {
  RefusingCopier, bales, begin_harvest, daylight, finish, give_up, harvest_8_with_its_best,
  harvest_text, open_game, open_with_record, resume_harvest, start_game, store, visit,
}
import ./sharing { Copier }

with test_tabs

// The size of a window, in pixels.
data Viewport { width: Int, height: Int }

fn Viewport.holds(self, box: BoundingBox) -> Bool {
  box.x >= 0.0
    and box.y >= 0.0
    and box.x + box.width <= F64(@width)
    and box.y + box.height <= F64(@height)
}

fn resize(tab: BrowserTab, width: Int, height: Int) -> Viewport {
  tab.resize(width, height)
  Viewport { width, height }
}

const phones_and_a_laptop: List<(Int, Int)> = [
  (360, 667), (390, 800), (667, 375), (844, 390), (1280, 800),
]

fn every_pair(widths: [Int], heights: [Int]) -> List<(Int, Int)> {
  widths.flat_map(width => heights.map(height => (width, height)))
}

// From a small phone's to a large monitor's. No device is under 500 pixels both ways.
const any_window: List<(Int, Int)> = every_pair(
  [320, 420, 500, 568, 640, 700, 736, 737, 832, 833, 1280, 1920],
  [320, 420, 512, 560, 600, 601, 700, 840, 1200],
).filter(((width, height)) => width >= 500 or height >= 500)

expect any_window.size == 104

// Gathers what `check` finds at each of these sizes, and says at which.
fn faults_in(
  tab: BrowserTab,
  sizes: [(Int, Int)],
  check: fn(Viewport) -> List<Text>,
) -> List<Text> {
  var faults = List<Text>()
  for (width, height) in sizes {
    faults += check(resize(tab, width, height)).map(fault => "{fault} at {width} by {height}")
  }

  faults
}

// Those of the selectors that match something that isn't wholly in the window.
fn cut_off(tab: BrowserTab, viewport: Viewport, selectors: [Str]) -> List<Text> {
  selectors
    .filter(selector => not tab.bounding_boxes(css(selector)).all(box => viewport.holds(box)))
    .map(selector => "{selector} is cut off")
}

fn parts_cut_off(tab: BrowserTab, viewport: Viewport) -> List<Text> {
  cut_off(tab, viewport, [
    "header", ".switches", "canvas", ".remark", ".bales", ".supplies", ".horn",
  ])
}

// The parts of the page that lie under an alert, whoever drew it. There has to be one.
fn parts_covered(tab: BrowserTab) -> List<Text> {
  alerts = tab.bounding_boxes(role(:alert))
  tab.bounding_boxes(
    css(".horn, canvas, .remark, .figures, .standing, .notice button, header button")
  )
    .filter(part => alerts.any(alert => alert.overlaps(part)))
    .map(part => "the part at {part.x.to_fixed(0)}, {part.y.to_fixed(0)} is covered")
}

test "the valley, the tally and the horn all fit, on a phone, a tablet or a laptop" {
  (width, height) = each((360, 667), (667, 375), (844, 390), (768, 1024), (1366, 650))
  tab = open_game()
  viewport = resize(tab, width, height)
  expect viewport.holds(tab.bounding_box("Set off")) and not tab.overflows_horizontally(css("html"))
  tab.click("Set off")
  parts = [css("header"), css("canvas"), css(".bales"), css(".supplies"), css(".horn")]
  for index, part in parts {
    expect viewport.holds(tab.bounding_box(part))
    expect not parts[0..index].any(
      other => tab.bounding_box(other).overlaps(tab.bounding_box(part))
    )
  }

  expect not tab.overflows_horizontally(css("html"))
}

test "nothing is cut off in a window that's short, narrow or square" {
  (width, height) = each((600, 550), (1280, 551), (500, 520))
  tab = open_game()
  viewport = resize(tab, width, height)
  tab.click("Set off")
  expect parts_cut_off(tab, viewport) == []
}

test "nothing is cut off in any window, from a small phone's to a large monitor's" {
  set_time_limit(3m)
  tab = open_game()
  tab.click("Set off")
  expect faults_in(tab, any_window, viewport => parts_cut_off(tab, viewport)) == []
}

test "the notice that the stars couldn't be saved is out of the way in the next evening" {
  set_time_limit(3m)
  tab = start_game()
  tab.set_storage_full(true)
  finish(tab)
  expect bales(tab) == ["0", "6", "9"]
  tab.click("Try again")
  for (width, height) in [(1280, 800), (390, 800), (844, 390)] {
    tab.resize(width, height)
    expect parts_covered(tab) == []
    expect tab.texts(role(:alert)) == ["Your stars couldn’t be saved."]
  }
}

test "the longest notice covers nothing and pushes nothing out, in any window or beside any card" {
  set_time_limit(5m)
  tab = start_game()
  tab.set_storage_full(true)
  tab.press("m")
  finish(tab)
  for button in ["Watch the old carter", "My turn", "Pause", "Monday, 0 stars", "Set off"] {
    expect faults_in(tab, any_window, _ => parts_covered(tab)) == []
    tab.click(button)
  }

  expect faults_in(tab, any_window, viewport => parts_cut_off(tab, viewport)) == []
}

// Whether all of the picture is in the window, with no card over it.
fn is_valley_clear(tab: BrowserTab, viewport: Viewport) -> Bool {
  valley = tab.bounding_box(css("canvas"))
  viewport.holds(valley)
    and viewport.holds(tab.bounding_box("Set off"))
    and not tab.bounding_box(css(".notice")).overlaps(valley)
}

fn expect_room_to_study(tab: BrowserTab) {
  (width, height) = each((1280, 800), (390, 800), (844, 390))
  viewport = resize(tab, width, height)
  light = daylight(tab)

  // An upright phone's cards are under the picture from the start.
  if width > height { tab.click("Study the valley") }
  wait(3s)
  expect is_valley_clear(tab, viewport) and daylight(tab) == light
  tab.click("Set off")
  wait(1500ms)
  expect daylight(tab) != light and tab.is_focused("Horn")
}

test "Wednesday's valley can be studied with nothing over it, while no daylight passes" {
  expect_room_to_study(open_with_record(`{"best":{"monday":9,"tuesday":9}}`))
}

test "a valley that's being studied is clear in any window" {
  set_time_limit(3m)
  tab = open_game()
  tab.click("Study the valley")
  covered = faults_in(tab, any_window, viewport => {
    if is_valley_clear(tab, viewport) { [] } else { ["the valley isn't clear"] }
  })

  expect covered == []
}

test "a long harvest's first valley can be studied with nothing over it, while no daylight passes" {
  expect_room_to_study(begin_harvest(7))
}

fn boxes_if_any(tab: BrowserTab, selector: Str) -> List<BoundingBox> {
  if tab.count(css(selector)) > 0 { tab.bounding_boxes(css(selector)) } else { [] }
}

// The long harvest's figures, and a card's buttons, that are cut off or lie under something else.
fn long_harvest_faults(tab: BrowserTab, viewport: Viewport) -> List<Text> {
  selector = ".standing div, header button, .figures, .warning, .notice button"
  parts = tab.bounding_boxes(css(selector))
  cards = boxes_if_any(tab, ".notice")
  is_covered = boxes_if_any(tab, ".standing div").any(figure => {
    parts.count(part => part.overlaps(figure)) > 1 or cards.any(card => card.overlaps(figure))
  })

  cut_off(tab, viewport, [selector]) + if is_covered { ["a figure is covered"] } else { [] }
}

// Its figures are as wide as they're likely to get, and the notice about saving is at its longest.
fn crowded_harvest() -> BrowserTab {
  tab = resume_harvest(9999, evening: 50, score: 1671, lost: 9)
  store(tab, :record, `{"best":{"sunday":21}}`)
  tab.set_storage_full(true)
  tab.press("m")
  tab.click("Monday, 0 stars")
  tab.click("Set off")
  finish(tab)
  tab.click("Long harvest")
  tab
}

test "the long harvest's figures and the notice about saving fit in any window, in play" {
  set_time_limit(5m)
  tab = crowded_harvest()
  tab.click("Set off")
  expect tab.texts(role(:alert)) == ["Your stars, harvest and sound setting couldn’t be saved."]
  faults = faults_in(tab, any_window, viewport => {
    parts_cut_off(tab, viewport) + parts_covered(tab) + long_harvest_faults(tab, viewport)
  })

  expect faults == []
}

test "the long harvest's figures and the notice about saving fit beside each card, on a phone or a laptop" {
  set_time_limit(5m)
  tab = crowded_harvest()
  for button in [
    "Study the valley", "Set off", "Pause", "Give up", "Yes, give up", "New harvest", "Back",
  ] {
    expect faults_in(tab, phones_and_a_laptop, viewport => long_harvest_faults(tab, viewport)) == []
    tab.click(button)
  }
}

test "each button in the header has room of its own, in any window" {
  set_time_limit(3m)
  tab = open_game()
  crowded = faults_in(tab, any_window, _ => {
    buttons = tab.bounding_boxes(css("header button"))
    has_room = buttons.all(box => {
      box.width >= 28.0 and box.height >= 24.0 and buttons.count(it => it.overlaps(box)) == 1
    })

    if has_room { [] } else { ["a button is crowded"] }
  })

  expect crowded == []
}

test "what's said about a link that can't be followed covers nothing, in any window" {
  set_time_limit(3m)
  tab = if each(true, false) {
    open_game("/?harvest=9999")
  } else {
    under_way = resume_harvest(8, evening: 3, score: 30, lost: 3)
    visit(under_way, "/?harvest=pram")
    under_way
  }

  expect faults_in(tab, any_window, _ => parts_covered(tab)) == []
  for (width, height) in phones_and_a_laptop {
    viewport = resize(tab, width, height)
    expect parts_covered(tab) + long_harvest_faults(tab, viewport) == []
  }
}

// Tries the briefing, and the last card at its longest, before and after their link is copied.
fn expect_room_to_copy() {
  tab = resume_harvest(9999, evening: 50, score: 1671, lost: 9)
  for is_last_card in [false, true] {
    if is_last_card {
      tab.click("Set off")
      tab.key_down("space")
      finish(tab)
    }

    for is_copied in [false, true] {
      if is_copied { tab.click("Copy link") }
      for (width, height) in phones_and_a_laptop {
        viewport = resize(tab, width, height)
        expect long_harvest_faults(tab, viewport) == []
        expect viewport.holds(tab.bounding_box(css(".notice")))
        expect not tab.overflows_horizontally(css(".notice"))
      }
    }
  }
}

test "a card's buttons can all be reached, before and after its link is copied" {
  set_time_limit(5m)
  expect_room_to_copy()
}

test "a card's buttons can all be reached when it shows a link that the browser wouldn't copy"
    with Copier = RefusingCopier {} {
  set_time_limit(5m)
  expect_room_to_copy()
}

// A browser gives a touch to a button that it narrowly misses, and a thumb wanders a little.
fn within_a_finger(box: BoundingBox) -> BoundingBox {
  BoundingBox {
    x: box.x - 24.0,
    y: box.y - 24.0,
    width: box.width + 48.0,
    height: box.height + 48.0,
  }
}

test "the button that ends an evening is never near the one that asked, in any window or either tab" {
  set_time_limit(5m)
  driving = resume_harvest(9999, evening: 50, score: 1671, lost: 9)
  driving.click("Set off")
  driving.press("p")
  tab = if each(true, false) { driving } else { open_game() }
  var asked_at = Map<Viewport, BoundingBox>()
  for (width, height) in any_window {
    viewport = resize(tab, width, height)
    asked_at[viewport] = tab.bounding_box("Give up")
  }

  tab.click("Give up")
  expect helpers.standing(tab) == ["9999", "50", "1671", "9 of 12"]
  faults = faults_in(tab, any_window, viewport => {
    asked = asked_at.get(viewport) else panic("it was measured in every window")

    // Either card may be scrolled, so they have to be apart from side to side.
    strip = within_a_finger(BoundingBox { ..asked, y: -5000.0, height: 10_000.0 })
    ends_it = tab.bounding_box(css(".notice button:not(.primary)"))
    if ends_it.overlaps(strip) { ["the yes is near “Give up”"] } else { [] }
  })

  expect faults == []
}

// Whether all that a player needs in an evening is wholly in a window of this size.
fn fits_for_play(tab: BrowserTab, width: Int, height: Int) -> Bool {
  needed = "canvas, .remark, .horn, .figures div, .standing div, .switches button"
  cut_off(tab, resize(tab, width, height), [needed]).is_empty()
}

test "an evening of the long harvest fits a small phone on its side, until its card shows" {
  set_time_limit(3m)
  tab = helpers.harvest_8_by_touch()
  tab.resize(667, 320)
  tab.click("Set off")
  for (width, height) in [(667, 320), (800, 280), (568, 320), (667, 331), (780, 304)] {
    expect fits_for_play(tab, width, height) and tab.count(css(".standing div")) == 4
  }

  expect becomes_true(60s, () => tab.is_visible("That’s the last of the hay."))
  expect fits_for_play(tab, 780, 304)
  finish(tab)
  expect tab.is_visible("Monday, 3 stars") and tab.is_enabled("Long harvest")
}

test "an evening of the long harvest fits any window that Wednesday does, by touch or mouse, and even if it can't be saved" {
  set_time_limit(10m)
  tab = if each(true, false) { helpers.harvest_8_by_touch() } else { begin_harvest(8) }
  tab.click("Wednesday, 3 stars")
  tab.click("Set off")
  heights = [240, 260, 280, 300, 320, 340, 400, 440, 470, 500, 530, 601]
  windows = every_pair([280, 320, 390, 568, 667, 800, 932], heights)
    .filter(((width, height)) => fits_for_play(tab, width, height))
  expect windows.size > 50
  for is_full in [false, true] {
    tab.resize(900, 640)
    widest = harvest_text(9999, evening: 50, score: 1671, lost: 9)
    store(tab, :harvest, widest)
    tab.click("Long harvest")
    tab.set_storage_full(is_full)
    tab.click("Set off")
    expect windows.filter(((width, height)) => not fits_for_play(tab, width, height)) == []
  }
}

test "a window up to 544 pixels high hides the calendar only while the player drives a long harvest" {
  tab = harvest_8_with_its_best()
  calendar = css(".week")
  tab.resize(900, 544)
  expect tab.is_visible(calendar)
  tab.click("Set off")
  expect not tab.is_visible(calendar)
  tab.press("p")
  expect tab.is_visible("Paused") and not tab.is_visible(calendar)
  tab.resize(900, 545)
  expect tab.is_visible(calendar)
  tab.resize(900, 544)
  give_up(tab)
  expect tab.is_visible("Harvest 8 is over") and tab.is_visible(calendar)
  tab.click("Watch the old carter")
  expect tab.is_visible("The old carter has the horn.") and tab.is_visible(calendar)
}

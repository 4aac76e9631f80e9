import test_tabs { BrowserTab, TestColor, becomes_true, css, open_blank_tab, open_tab, wait }
import ./carter
import ./countryside { HarvestNumber }
import ./sharing { Copier }
import ./week { Day }

// Ten frames a second is the fewest at which the game keeps up with the clock.
pub fn open_game(address: Str = "/") -> BrowserTab {
  tab = open_tab(address)
  tab.resize(900, 640)
  tab.set_frame_rate(10)
  tab
}

pub fn start_game() -> BrowserTab {
  tab = open_game()
  tab.click("Set off")
  tab
}

// The bales that are traveling, delivered and scattered.
pub fn bales(tab: BrowserTab) -> List<Text> { tab.texts(css(".bales dd")) }

pub fn daylight(tab: BrowserTab) -> Text { tab.texts(css(".daylight dd")).join("") }

pub fn is_blowing(tab: BrowserTab) -> Bool { tab.attribute("Horn", "aria-pressed") == "true" }

pub fn comes_to_show(tab: BrowserTab, text: Str) -> Bool {
  becomes_true(3s, () => tab.is_visible(text))
}

// People's browsers hold these keys and this text. They're written out here, and not taken from the
// page's code, so that a slip there fails the tests.
pub table Kept | key: Str {
  record       | "hay-past-the-cat.record"
  harvest      | "hay-past-the-cat.harvest"
  best         | "hay-past-the-cat.best"
}

pub fn harvest_text(
  number: Int,
  evening: Int,
  score: Int,
  lost: Int,
  stage: Str = "waiting",
) -> Text {
  figures = "\"number\":{number},\"evening\":{evening},\"score\":{score},\"lost\":{lost}"
  "\{{figures},\"stage\":\"{stage}\"}"
}

pub fn stored(tab: BrowserTab, kept: Kept) -> Text? { tab.stored(:local, kept.key) }

// The page takes this for another tab's save.
pub fn store(tab: BrowserTab, kept: Kept, text: Str?, is_heard: Bool = true) {
  tab.store(:local, kept.key, text, is_heard: is_heard)
}

pub fn open_with_record(json: Str) -> BrowserTab {
  tab = open_game()
  store(tab, :record, json)
  tab.reload()
  tab.set_frame_rate(10)
  tab
}

// Sets off on any day of the week.
pub fn start_day(day: Day) -> BrowserTab {
  bests = Day.all.map(won => "\"{won.name}\":{won.bales()}").join(",")
  tab = open_with_record(`{"best":{` + bests + "}}")
  tab.click("{day.title}, 3 stars")
  tab.click("Set off")
  tab
}

// The color at a point of the valley, which is given in paces.
pub fn color_at(tab: BrowserTab, x: Int, y: Int) -> TestColor {
  scale = tab.bounding_box(css("canvas")).width / 1200.0
  tab.color_at(css("canvas"), F64(x) * scale, F64(y) * scale)
}

pub fn is_red(color: TestColor) -> Bool { color.r > 190 and color.g < 90 }

pub fn finish(tab: BrowserTab) {
  for _ in 0..80 {
    if tab.is_visible(css(".notice")) { return }
    wait(1s)
  }

  panic("the evening didn't end")
}

// Plays the carter's tune on the Space bar, until the result shows.
pub fn play_like_the_carter(tab: BrowserTab, day: Day) {
  for beat in 0..80 {
    is_blast = carter.tune_for(day).is_blowing(beat * carter.beat_ticks)
    if is_blast { tab.key_down("space") }
    wait(400ms)
    if is_blast { tab.key_up("space") }
  }

  finish(tab)
}

// Plays one blast and one silence over and over, from the first tick until the result shows.
pub fn play_rhythm(tab: BrowserTab, blast: Duration, silence: Duration) {
  for _ in 0..80 {
    if tab.is_visible(css(".notice")) { return }
    tab.key_down("space")
    wait(blast)
    tab.key_up("space")
    wait(silence)
  }

  panic("the evening didn't end")
}

// Sunday has one star, and the other days have three.
pub const finished_week = `{"best":{"monday":15,"tuesday":18,"wednesday":21,"thursday":21,"friday":21,"saturday":27,"sunday":21}}`

pub fn begin_harvest(number: HarvestNumber) -> BrowserTab {
  tab = open_with_record(finished_week)
  tab.click("Long harvest")
  tab.type("Harvest number", "{number}")
  tab.click("Begin")
  tab
}

// Opens the page on a saved harvest, which is waiting at this evening.
pub fn resume_harvest(number: Int, evening: Int, score: Int, lost: Int) -> BrowserTab {
  tab = open_game()
  store(tab, :record, finished_week)
  store(tab, :harvest, harvest_text(number, evening, score, lost))
  reload(tab)
  tab
}

// Harvest 8 waits at evening 3 with a score of 30, which is the best, and 3 lost.
pub fn harvest_8_with_its_best() -> BrowserTab {
  tab = resume_harvest(8, evening: 3, score: 30, lost: 3)
  store(tab, :best, `{"score":30,"number":8}`)
  tab
}

// A phone, whose saved harvest 8 waits at evening 3 with a score of 30 and 3 lost.
pub fn harvest_8_by_touch() -> BrowserTab {
  tab = open_blank_tab()
  tab.add_touch_screen()
  store(tab, :record, finished_week)
  store(tab, :harvest, harvest_text(8, evening: 3, score: 30, lost: 3))
  visit(tab, "/")
  tab
}

pub fn reload(tab: BrowserTab) {
  tab.reload()
  tab.set_frame_rate(10)
}

pub fn visit(tab: BrowserTab, address: Str) {
  tab.visit(address)
  tab.set_frame_rate(10)
}

// The long harvest's number, evening, score and losses.
pub fn standing(tab: BrowserTab) -> List<Text> { tab.texts(css(".standing dd")) }

// What the last card says about the score and the best.
pub fn scores(tab: BrowserTab) -> Text { tab.texts(css(".scores")).join("") }

// Plays the carter's tune for an evening of a long harvest on the Space bar, until `is_done`.
pub fn drive_until(tab: BrowserTab, number: HarvestNumber, evening: Int, is_done: fn() -> Bool) {
  for note in countryside.course_for(number, evening).tune.notes.bytes {
    if is_done() { return }
    if note == '#' { tab.key_down("space") }
    wait(500ms)
    if note == '#' { tab.key_up("space") }
  }
}

pub fn win_evening(tab: BrowserTab, number: HarvestNumber, evening: Int) {
  tab.click("Set off")
  drive_until(tab, number, evening, () => false)
  finish(tab)
}

// Gives up the evening that's paused in this tab, or being driven in another.
pub fn give_up(tab: BrowserTab) {
  tab.click("Give up")
  tab.click("Yes, give up")
}

pub fn set_off_and_give_up(tab: BrowserTab) {
  tab.click("Set off")
  tab.press("p")
  give_up(tab)
}

// Fills the storage to Chromium's real limit, but for `room` letters. Unlike after
// `set_storage_full`, a value can still be replaced by one that's no longer, and removing one makes
// room. This has to come before the page's first save, when Stet adds a key that tests can't see.
pub fn fill_storage(tab: BrowserTab, room: Int = 0) {
  others = tab.stored_keys(:local).filter(key => key != "filler")
  used = others.sum(key => key.size + (tab.stored(:local, key)?.size else 0))
  tab.store(:local, "filler", "x".repeat(5 * 1024 * 1024 - used - "filler".size - room))
}

pub fn make_room(tab: BrowserTab) { tab.store(:local, "filler", none) }

pub data RefusingCopier {}

pub RefusingCopier is Copier {
  fn write(self, _text: Str) -> Copier.write { :refused }
}

// The one long harvest that all of a browser's tabs share. A change goes from tab to tab like this,
// and the file is in the same order:
//
// 1. A tab makes a move on the newest harvest, or finds that another tab has got there first.
// 2. It saves the change. If there's no room, it sends the change to the other tabs as news.
// 3. They read what was saved, or hear the news. `outside_changes` then goes up, and session.stet
//    shows the harvest as it now stands.
// 4. A page that closes in mid-evening can't make its last move, so another makes it.
import browser
import json { Json }
import storage
import ./countryside { HarvestNumber }
import ./long_harvest { LongHarvest, OutOfTurn }
import ./saved
import ./this_page

// A harvest that couldn't be saved. `changes` counts those in a row that couldn't, in any tab.
data News { changes: Int, harvest: LongHarvest }

News is Json

// The latest that this tab knows of by each of the two ways, which may reach it in either order.
data Known { stored: LongHarvest? = none, news: News? = none }

const topic = "hay-past-the-cat.unsaved"

var channel = open_channel()
var known = Known { stored: saved.read_harvest() }

// A tab that can't save the harvest removes the saved copy. So if there is one, it's the newer.
pub live current = @known.stored else @known.news?.harvest
pub live is_unsaved = @known.stored is none and @known.news is not none

// The page that's driving an evening, which other tabs were told before its first tick.
pub live driving_page = @current?.driving_page()

// 1. Making a move. One that's refused leaves `current` up to date.

// Drops whatever harvest there was, unless one of its evenings is being driven.
pub fn begin(number: HarvestNumber) {
  catch_up()
  if @driving_page is none { pass_on(LongHarvest(number)) }
}

pub fn set_off(number: Int, evening: Int) -> Bool {
  name = copy this_page.name
  make_move(it => it.set_off(name, number, evening))
}

pub fn settle(delivered: Int) -> Bool {
  name = copy this_page.name
  make_move(it => it.settle(name, delivered))
}

pub fn give_up() {
  if @driving_page is some(quitter) { give_up_for(quitter) }
}

fn give_up_for(quitter: Str) { _ = make_move(it => it.give_up(quitter)) }

fn make_move(move: pure fn(edit LongHarvest) fails OutOfTurn) -> Bool {
  catch_up()
  var changed = copy @current else return false
  move(edit changed) catch _ { return false }
  pass_on(changed)
  true
}

// 2. Passing it on.

fn pass_on(changed: LongHarvest) {
  if saved.write_harvest(changed) {
    @known = Known { stored: changed }
  } else {
    send(News { changes: (@known.news?.changes else 0) + 1, harvest: changed })
  }

  save_best()
}

fn send(news: News) {
  @known = Known { news }
  if @channel is some(channel) { channel.post_message(json.encode(news)) }

  // What's saved is now out of date, and after a reload would offer an evening a second time.
  saved.remove_harvest()
}

// A browser that refuses storage may refuse this too.
fn open_channel() -> BroadcastChannel? {
  if not window.supports("BroadcastChannel") { return none }
  BroadcastChannel(topic) catch _ { none }
}

// A page that opens later has missed the news, but can read it in the name of a lock. That works
// while this page is frozen, and ends when it's closed. Only the page that's driving does this,
// since another's copy could be stale, and offer an evening again.
task leave_news_for_new_tabs {
  run while @driving_page == this_page.name

  if @known.news is some(news) { await this_page.hold("{topic}{json.encode(news)}") }
}

// 3. Taking it in.

// This goes up whenever another tab changes the harvest.
pub var outside_changes = 0

live other_tabs = storage.watch(saved.harvest_key, on.outside_change: catch_up())

fn catch_up() {
  stored = saved.read_harvest()
  if stored == @known.stored { return }
  @known = Known { stored, news: if stored is none { @known.news } else { none } }
  @outside_changes += 1
  if saved.is_best_unsaved { save_best() }
}

task listen_for_news {
  opened = @channel else return
  opened.on_message(message => if message.data?.as_text() is some(text) { hear(text) })
  await until false
}

// Until this is true, another tab may be driving an evening that this one doesn't know of.
pub var has_looked_round = false

task look_for_missed_news {
  if @current is none {
    for lock in await this_page.locks_held() {
      if @current is none and lock.strip_prefix(topic) is some(text) { hear(text) }
    }
  }

  @has_looked_round = true
}

fn hear(text: Str) {
  news = json.try_decode<News>(text) else return
  if not news.replaces(@known.news) { return }
  @known.news = news
  @outside_changes += 1
  save_best()
}

// Tabs can change the harvest at the same moment, as two that have links waiting do. The copy that
// has gone furthest then wins in each. A first change starts the count again, since its tab may be
// too new to have heard of the others.
fn News.replaces(self, held: News?) -> Bool {
  other = held else return true
  @changes == 1 or (@changes, json.encode(self)) > (other.changes, json.encode(other))
}

// Each tab does this for itself, so that it never shows a best that's below the harvest's score.
fn save_best() {
  if @current is some(harvest) { saved.note_score(harvest) }
}

// The time that's allowed for a change to get from one tab to another.
const one_trip = 500ms

// A tab may see that the saved harvest was removed just before it hears the news that replaces it.
pub fn wait_for_late_news() {
  if @current is none { await sleep(one_trip) }
}

// 4. Giving up for a page that has been closed or reloaded.

var driving_page_at_load = @driving_page

task watch_the_driving_page {
  restart on @driving_page

  other = @driving_page else return
  if other == this_page.name { return }
  if await this_page.outlive(other) {
    give_up_in_turn(copy other)
  } else if other == @driving_page_at_load {
    give_up_for(other)
  }
}

// Every tab finds the page gone at once, and a late one would undo a link that the first had let go
// ahead. So they take turns, and a turn lasts for two trips: one for the giving up to reach the tab
// whose link is waiting, and one for the harvest which that begins to reach the rest.
action give_up_in_turn(closed: Text) {
  overlap if running

  await this_page.take_turn("after-{closed}", () => {
    give_up_for(closed)
    await sleep(2 * one_trip)
  })
}

# Hay Past the Cat

This is a game with one button, which you play in a browser. The giant's cat lies across the valley at harvest time, and pounces on whatever moves most temptingly. Your job is to get the hay home before dark, with a horn that halts every wagon at once. Hay rolls on and is slow to start, while empty carts stop short and dart off, so short blasts turn the cat toward the carts as the hay creeps by.

A week has seven evenings, each with 35 to 75 seconds of daylight. A star on Sunday opens the long harvest, which goes on through new valleys until 12 bales are lost. You can race a friend through one by sending them its link.

## Run it, and win Monday

The game is written in Stet, whose pages are experimental. You need Stet, and Node 22.15 or later. Run this in the project's folder, and open http://127.0.0.1:8080.

    stet run --watch

Press **Set off**. Hold **Space** for half a second, let go for a second, and keep to that beat. It's called Monday's pace, and it brings all 15 bales home in about 44 seconds, which earns three stars. This plays the same evening without a browser:

    $ stet eval site/src/carter.stet 'mondays_pace.played(Day.monday.begin()).tally()'
    mondays_pace.played(Day.monday.begin()).tally() => Tally { traveling: 0, delivered: 15, scattered: 0 }

You can also blow by holding the horn's button or the picture. **P** pauses, **R** starts again, **M** switches the sound, and **?** explains the rest. From Wednesday on you'll have to watch the cat, and if a day has you stuck, you can watch the old carter drive it.

## What's proved, and what's only tested

The rules of an evening are proved, for any valley and any blowing of the horn. Heavy wagons roll on longer, and light ones start sooner. The cat only goes for motion that it can see, always crouches first, and never moves its landing spot. Every bale is counted. It's also proved that a long harvest's score and losses add up, and each of its valleys is checked to be winnable before it's given out.

Everything that you see and hear is only tested. So are the keys and the pointer, saving, sharing a harvest between tabs, and how hard each day is. It isn't proved that the code never panics. The detail is under [The proofs](#the-proofs) and [The tests](#the-tests).

## Known limits

- The page has only been tried in Chromium, and never on a real phone.
- Clearing the site's data drops the harvest, even in mid-evening. With storage full, a reload in mid-evening can too, without a word.
- Between evenings, a newly loaded page doesn't know of an unsaved harvest until its next change. A link or a number there replaces it in every tab, unasked.
- A link that's opened in the tab that's driving counts as a reload, and ends that harvest unasked. A link that has waited is lost if another tab plays on before its question is answered.
- Without https, other than on localhost, any new tab counts as a reload, and gives up an evening that's being driven. If that evening is unsaved, the new tab doesn't learn of it, and a harvest that's begun there replaces it in every tab. Tabs that saw it set off go on offering "Give up" after its page has closed.
- If two tabs set off within a few milliseconds, the later save wins and the other tab stops. If neither can save, they may disagree until the next change.
- A small phone on its side may have to scroll on the long harvest's briefing and the carter's drive.
- A slow phone may take over two seconds to find a valley. The slowest known took 3.8 with Chromium slowed six times.
- "Blow to save the cart" shows for 1.5 seconds, but blowing is too late after about 0.6.
- After a click on the picture or on a card's text, Space no longer works the card's main button.
- In high contrast, the sound switch can't be seen while the sound is on, and in a dark theme the chosen day's name is hard to read.
- The built site is blank if it's served from a folder.

## The rules

### Those that must always hold

The first four are from SPEC.md.

- The horn orders every wagon to stop. Heavy ones roll on longer, and light ones start sooner.
- The cat chooses its target from motion that it can see.
- It always crouches before it strikes, and from then on its landing spot is fixed.
- Every bale is counted as traveling, delivered or scattered.
- Every evening can be won in full, in the week and in the long harvest. The carter brings every bale home, with at least five seconds to spare.
- Nobody loses a star or a best score that they had won. So a change to a day has to keep its bales, and the bales for each star.
- In the long harvest, every bale of an evening that the player set off on is counted exactly once, as delivered or lost, whatever they reload or watch, and in however many tabs.
- A harvest's number always gives the same valleys, whether it's typed or in a link. So a change to how valleys are drawn, or to the rules of an evening, changes every harvest that people have raced on.
- Tapping one spot, however often, never gives up an evening.
- A link never opens the long harvest to someone who has no star on Sunday.

### An evening

- Nothing in an evening is random, so the same blasts always bring the same result.
- The horn sounds for as long as it's held, even through a pause or a new start. Leaving the window or opening the help lets go of it.
- Each blast makes the horses wait again, so quick taps never move the hay. Monday's advice and the help give Monday's pace, and say that hay needs the quiet to get going.
- A barn hides a wagon if the line from the cat's eyes to the wagon's middle crosses the barn's front wall. That ground is drawn in shade. The cat ignores the yard beyond the fence, and the fields off the left edge.
- The cat watches one wagon at a time. Its interest in that one grows, and in the others fades. It crouches when its interest in one is full, and aims for where that one would be if the horn stayed quiet.
- In any valley, all of the tail shows while the cat is watching or crouching, and it rises and lashes through the crouch.
- The paws bat every wagon in the red circle, seen or not. A batted wagon is gone for the evening. An empty cart keeps the cat busy for longer than hay or a miss does.
- An evening ends with the last load or at nightfall, though a pounce that has begun is played out. Hay that's still out then, even if it hasn't left the fields, stays counted as traveling.

### The commentary and the cards

- While the cat is watching, the line warns of the hay whenever a load in the valley has a ring at least two fifths full. Otherwise it's about a cart in the valley whose ring is that full, or else it's the idle line. It's blank during a pause.
- From the crouch until the paws land, the line names the kind of wagon that the cat crouched for, hay or empty cart, even if that hay gets home in the meantime. It doesn't say to blow for a cart that's near the fields, since that one may be in the circle already.
- Before any evening, "Study the valley" moves the briefing to the horn's place, where it covers nothing, and the line names the hay that's still in the fields. No daylight passes. An upright phone has no such button, since its cards are under the picture already.
- The help leaves a card as it was, with whatever has been typed in it. After the help or "Copy link", Space works the card's main button.

### The week

- One star opens the next day, and three take every bale. An evening that's abandoned with hay on the road earns nothing. The carter's drives earn no star, and change no count.
- Monday and Tuesday are for learning. From Wednesday on, three stars almost always take watching the cat. A steady rhythm is one blast and one silence, repeated from the first tick. Of the 600 whose blast is 0.1 to 2 seconds and whose silence is 0.1 to 3, in tenths, at most 6 earn three stars on each of those five days, and none does on more than two.
- Wednesday's advice says that a steady beat will no longer do, and teaches one way of playing: blow at Monday's pace while the line warns of the hay, and otherwise let everything run. The *late and uneven player* does that 0.3 seconds late, and misjudges each blast and silence by up to 4 ticks. That player gets three stars in at least a third of tries on each of those days.

### The long harvest

- One star on Sunday opens it, in the calendar and on Sunday's result. A harvest has a whole number from 1 to 9999. The page suggests one at random, takes another in digits, and refuses anything else in words.
- Evening 1 has 15 bales, and each later one 3 more, up to 36. From evening 4 the cat has three perches. There's no last evening.
- A valley is ready within two seconds, and has at most 60 seconds of daylight. Without the horn at most half of its bales get home, and Monday's pace never brings them all, wherever in its beat it begins. Over many valleys, the late and uneven player delivers at least four fifths.
- No barn stands on a road or another barn, roads don't cross, and wagons don't run into each other.
- The score is the bales delivered. Those that are scattered, or still traveling at nightfall, are lost. Both figures, and the best score, change when an evening is settled and not before. The harvest ends after the evening that brings the losses to 12 or more, whose deliveries count.
- There's one try at each evening, so R does nothing. From setting off until the result is settled, the calendar can't be used, and the pause card offers "Give up". That, a reload or closing the page loses all of the evening's bales, and so ends the harvest.
- "Give up" asks first, wherever it's offered, and says what it costs. The main button, which Space works, is the one that doesn't give up, and P and Escape do the same. Asking changes no count, and a paused evening stays paused.
- While the player drives an evening, the valley, the commentary, the horn, the figures and the three switches are wholly on the screen in any window where Wednesday's are. For that, a window up to 544 pixels high has no calendar from setting off until the result's card.
- Between evenings the player may play the week, or drop the harvest by beginning another. The carter can be watched from an evening's result, or from the last card.
- Without a link, the page opens on the saved harvest if there is one, even if it has ended.

### Saving, and several tabs

- The browser keeps each day's best, as soon as the result can't change. It keeps the best score with its harvest's number, apart from the harvest and the stars. A tie keeps the older, and a score of 0 sets no best. A damaged saved harvest is dropped, and costs neither.
- If the browser won't save the stars, the harvest, the best score or the sound setting, the page says which, in the title's place, until a later save of it works. That never covers the horn, the valley, the commentary, the tally or a card's buttons.
- Every star and best score that a tab shows is saved by its next result of that kind for which there's room. That keeps each day's best, and the highest score, from all tabs, even if the site's data has been cleared meanwhile.
- All of a browser's tabs share one harvest, saved or not. While one is driving an evening, no other can begin a harvest. Opening a second tab costs nothing: it says that the evening is being driven elsewhere, and offers only "Give up".
- If the harvest can't be saved, play goes on, and it's saved at its next change for which there's room. The copy that was saved earlier is removed, since a reload would otherwise give a second try at an evening.

### Links to a harvest

- "Copy link", on the long harvest's briefing and its last card, copies the page's own address, ending in `?harvest=7` for harvest 7, and says so. If the browser won't copy, the card shows the whole link.
- Opening a link begins that harvest afresh, in place of whatever harvest the browser had. If that one is unfinished and past evening 1, even with the same number, the page asks first, on the card that "New harvest" shows. Anything else in the address is ignored.
- If the box would refuse the number, the page says that the link is no good. Otherwise, without a star on Sunday, it says that the harvest needs one. Either way it opens as it does without a link. The message is in the title's place until an evening starts, and gives way to the notice about saving.
- A link is used once, and is taken out of the address as the page opens. So a reload never begins the harvest again, or buys a second try at an evening.
- A link never drops an evening that has been set off on, even evening 1 or one that couldn't be saved, since its bales have to be counted. It waits, and the card about the other tab says so. If that evening is given up, or its page has been closed, the link goes ahead. If it's played out, the page asks first, so that its result isn't swept from the other tab. A link that's waiting doesn't interrupt the week.

## The proofs

These hold in each tick that runs to its end. There are 60 ticks to a second, and a pace is one unit of the picture.

- **The horn.** Until the evening is over, each tick of the horn slows every moving wagon on the road, and 150 ticks halt any of them. Each moves by just its speed. From a trot, a cart stops within 6 paces, a hay wagon in 25 to 35, and a wain in 45 to 60.
- **Weight.** Under the horn, a heavier wagon that was as fast as a lighter one rolls at least as far. From half speed or more it rolls farther, and is still moving when the lighter one stops. When the horn ends, a cart gains speed at once, a hay wagon after 10 ticks and a wain after 18, and of two that were standing, the lighter has always gone farther once it moves. That's for one blast or silence, and wagons that stay on the road. Rhythms are only tested.
- **Sight.** A barn hides just what the rules say. The cat takes its perches in turn, and a wagon is on its road, between the bends on either side. The curve between them is only tested.
- **The target.** A watching cat looks at the most tempting wagon that it can see moving, if there is one, and crouches for no other. More speed, hay or surprise never makes a wagon less tempting, and one that trots out of hiding is over twice as tempting as any whose surprise has worn off. How speed weighs against hay, how soon surprise and interest wear off, and who wins a tie are only tested.
- **Interest.** It grows by how tempting the watched wagon is, fades in the others, and brings a crouch in the tick in which it's full. So if one wagon trots in view and stays the most tempting, a watching cat crouches within 313 ticks. That it pounces while its gaze wanders is only tested.
- **The pounce.** A crouch lasts just 66 ticks and a leap 24, and no wagon is lost without that warning. The spot never changes until the cat is back on the ridge, 140 ticks after it lands, or 270 if it caught a cart. If the horn stays quiet, the paws land right on the chosen wagon, unless that's home by then, or too near the fields or the yard for the circle to fit. Then all that's proved is that the spot is in the valley.
- **The commentary.** While the cat is watching and the evening isn't over, the line is about hay or a cart just when the rules say. Through a crouch and a leap it stays on the kind of wagon that was chosen. If it says to blow, a horn that's held from the very tick of the crouch saves that cart. Nothing is proved about a later blast. That it does say to blow, the words and colors, and the other lines are only tested.
- **The bales.** The three counts add up to the bales that set out, and each bale is under the heading for what became of its wagon. A wagon is batted just when it's within the paws' reach as they land, and hay is delivered just as it reaches the fence. Neither is ever undone. That the reach is 52 paces is only tested.
- **The evening.** It ends just when the rules say, at most 90 ticks after nightfall, and then the tally can't change.
- **The record and the best.** Noting a result never lowers that day's best or changes another day's, and merging two records keeps the better of each. Comparing the best score with a harvest or another best gives the higher, with its number, and a tie keeps the older. How many stars a result earns, and which days they open, are only tested.
- **A long harvest's valleys.** These are checked on every call, by playing the evening, and it's proved that no valley that fails is given out: its bales, its daylight, the carter's win, and the limits for no horn and for Monday's pace from the first tick. That the search ends, and how soon, and a valley's other rules are only tested.
- **The count.** The score and the losses add up to the bales of the evenings that are over, and neither falls. A harvest has ended just when 12 or more are lost. Within one copy of it, no evening is set off on or counted twice. Settling adds what was delivered to the score and the rest to the losses, and giving up loses it all.
- **Links.** The choice between refusing, waiting, asking and beginning follows the rules, and is for the link's number. It's never to begin while the harvest that the tab knows of is being driven, or unasked if that's unfinished and has a score. Knowing of another tab's harvest, and all else about links, is only tested.

Three things are proved about the page itself, and they rest on Stet's experimental model of a page:

- **Results.** A result that's handed in, for the record or the count, is the delivered bales of the evening on the screen. That tally can no longer change, and the player is driving. That every result is handed in, goes to the right evening of the long harvest and was driven by the player from the start is only tested.
- **Sunday's star.** The step that takes a link into the long harvest is reached only with that star. That a link has no other way in is only tested.
- **Giving up.** The player's step for it is taken only while the page is set to ask, which is checked on every call. That the question shows, and that no one spot both asks and answers, are only tested.

## The tests

- **Play.** Tests in Chromium play whole evenings, with held keys, several fingers, a hidden tab, random presses and three frame rates. One checks the horn against what's held over 200 drawn moves, and all check that a settled result is in the record. A script tries each mouse button.
- **The picture.** They read pixels for the shade, the landing circle, the interest ring, the wagons and the cat's warnings: its pupils, its gaze, its tail at every perch, and its crouch, frame by frame. A script wipes the canvases, as a restart of the graphics driver does.
- **Sound.** They check which sounds are asked for, but not how they sound.
- **Layout.** Play, the notice about saving, the messages about links and the question about giving up are tried in a hundred sizes of window, and the cards that copy a link in five. The long harvest is compared with Wednesday in 84 more, by touch and by mouse.
- **Difficulty.** Every day is played by the carter, without the horn, and by all 600 steady rhythms. The late and uneven player is a model, and no person has tried the later days as they're now tuned.
- **Valleys.** Every rule for a valley is checked on the first ten evenings of harvests 1 to 20, on evening 50 of harvest 9999 and on drawn ones. The first 200 are pinned, so that they can't change unnoticed, and the late and uneven player delivers about 92% of their bales. A script times the slowest known.
- **Saving and tabs.** Tests reload, close and give up in mid-evening, damage saves, clear storage and fill it to Chromium's real limit. Drawn ones check that a result saves every star and the best score whatever came before, and that three tabs follow a plain model of one harvest, with room and without. A page without https is only tested with one tab, and the race between two that set off at once isn't tested.
- **Links.** Tests open good and bad ones, reload after them, and open them while another tab wins, loses, gives up or is closed. They copy them by mouse and by key, and a script tries a clipboard that refuses, and none.

## The code

    stet test           # runs the tests, for which it needs Chromium
    stet test --scripts # also runs site/test, on the built site
    stet prove          # proves the claims
    stet release        # writes the site to site/dist

It's all in site/src, with each file's tests beside it.

| Files | What they hold |
|-|-|
| loads, valley, wagon, cat, attention, game | The rules of an evening and their claims, in whole numbers, with no vars or views. Start at `Game.step`. |
| promises, weight | What's proved about many ticks of play. Nothing imports them into the page, but `stet prove` checks them. |
| week, carter, record, remarks | The seven valleys, Monday's pace and a winning tune for each, the player's stars and the commentary |
| sketch, countryside, long_harvest, link | The long harvest's valleys, which are drawn at random until one is fair, its count, and what a link does |
| session, invitation | What's on the screen, and following a link |
| saved, warning | Reading and writing the browser's storage, and the notice when that fails |
| shared_harvest, this_page | How a change to the harvest gets from one tab to another, and the page's name and locks |
| cards, long_cards, giving_up, sharing, card_parts | The cards of the week and of the long harvest, "Give up", "Copy link", and what they're all made of |
| app, screen, horn, tally, calendar, commands, help | The other views |
| picture/, sound/ | What's drawn on the canvas, and what's heard |
| helpers.tests, layout.tests, difficulty.tests, full_storage/ | The tests' helpers, with the saved keys and text, and the tests that go with no one file |

A change to the rules or to a valley may spoil the carter's tunes, or change who can win a day. carter.tests says how to find new tunes, and difficulty.tests checks who wins. A change to the rules, to sketch, to Monday's pace or to how the carter improvises may change the long harvest's valleys, which countryside.tests pins. A change to a timing or a weight has to be made in promises or weight too, which write their numbers out.

The page uses Stet's look, icons, dialog, shortcuts and tooltips. The cards before and after an evening aren't dialogs, since the week and the switches have to stay usable beside them. Nor is the question about giving up, since a dialog's buttons fall where the window puts them, which could be under the thumb that asked. The commentary isn't made of toasts, since it's one line that follows the cat and mustn't cover the valley. Nor are the notice about saving and the messages about links, since a toast floats over the page, and a phone has no corner to spare. No other part fits.

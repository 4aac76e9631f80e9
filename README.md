# Hay Past the Cat

A game with one button. The giant's cat lies across the valley at harvest time, and pounces on whatever moves most temptingly. You have a horn that halts every wagon at once. Hay rolls on and is slow to start, while empty carts stop short and dart off, so short blasts turn the cat toward the carts as the hay creeps home.

Hold **Space**, the horn's button or the picture to blow. **P** pauses, **R** starts again, **M** switches the sound, and **?** explains the rest. There are seven evenings, each with 35 to 75 seconds of daylight. If one has you stuck, watch the old carter drive it. A star on Sunday opens the long harvest, which goes on through new valleys until 12 bales are lost. To race a friend through one, send them its link.

    stet run --watch    # serves it at http://127.0.0.1:8080
    stet test           # runs the tests, for which it needs Node 22.15 or later, and Chromium
    stet test --scripts # also runs site/test, on the built site
    stet prove          # proves the claims
    stet release        # writes the site to site/dist

It's written in Stet, whose pages are experimental.

## The rules

From SPEC.md:

- The horn orders every wagon to stop. Heavy ones roll on longer, and light ones start sooner.
- The cat chooses its target from motion that it can see.
- It always crouches before it strikes, and from then on its landing spot is fixed.
- Every bale is counted as traveling, delivered or scattered.

Where SPEC.md is silent, this was decided:

- A barn hides a wagon if the line from the cat's eyes to the wagon's middle crosses the barn's front wall. That ground is drawn in shade. The cat ignores the yard beyond the fence, and the fields off the left edge.
- The horn sounds for as long as it's held, even through a pause or a new start. Leaving the window or opening the help lets go of it.
- Each blast makes the horses wait again, so quick taps never move the hay. Monday's advice and the help give a pace, about half a second of horn and a second of quiet, and say that hay needs the quiet to get going.
- The cat watches one wagon at a time. Its interest in that one grows, and in the others fades. It crouches when its interest in one is full, and aims for where that one would be if the horn stayed quiet.
- All of the tail shows while the cat is watching or crouching, and it rises and lashes through the crouch.
- While the cat is watching, hay comes first in the commentary. The line warns of it whenever a load in the valley has a ring at least two fifths full. Otherwise it's about a cart in the valley whose ring is that full, or else it's the idle line. It's blank during a pause.
- From the crouch until the paws land, the commentary names the kind of wagon that the cat crouched for, hay or empty cart, even if that hay gets home in the meantime. It doesn't say to blow for a cart that's near the fields, since that one may be in the circle already.
- The paws bat every wagon in the red circle, seen or not. A batted wagon is gone for the evening. An empty cart keeps the cat busy for longer than hay or a miss does.
- An evening ends with the last load or at nightfall, though a pounce that has begun is played out. Hay that's still out then, even if it hasn't left the fields, stays counted as traveling.
- One star opens the next day, and three take every bale. The best of each day is kept in the browser, as soon as the result can't change. An evening that's abandoned with hay on the road earns nothing, and nor do the carter's drives.
- If the browser won't save the stars, the harvest, the best score or the sound setting, the page says which, in the title's place, until a later save of it works. That never covers the horn, the valley, the commentary, the tally or a card's buttons.
- Every star and best score that a tab shows is saved by its next result of that kind for which there's room. That keeps each day's best, and the highest score, from all tabs, even if the site's data has been cleared meanwhile.
- Before any evening, "Study the valley" moves the briefing to the horn's place, where it covers nothing, and the line under the valley names the hay that's still in the fields, out of the picture. No daylight passes. An upright phone has no such button, since its cards are under the picture already.
- The help leaves a card as it was, with whatever has been typed in it. Space then works the card's main button.
- Nothing in an evening's rules is random, so the same blasts always bring the same result.

Monday and Tuesday are for learning. From Wednesday on, three stars almost always take watching the cat:

- A steady rhythm is one blast and one silence, repeated from the first tick. Of the 600 whose blast is 0.1 to 2 seconds and whose silence is 0.1 to 3, in tenths, at most 6 earn three stars on each of those five days, and none does on more than two.
- Wednesday's advice says that a steady beat will no longer do, and teaches one way of playing: blow at Monday's pace while the line warns of the hay, and otherwise let everything run. A player who does that 0.3 seconds late, and misjudges each blast and silence by up to 4 ticks, gets three stars in at least a third of tries on each day.
- Every evening can be won in full. The carter brings every bale home, with at least five seconds to spare.
- Nobody loses a star that they had won. So a change to a day has to keep its bales, and the bales for each star.

### The long harvest

These must always hold:

- Every bale of an evening that the player set off on is counted exactly once, as delivered or lost, whatever they reload or watch, and in however many tabs.
- Tapping one spot, however often, never gives up an evening.
- The same number always gives the same valleys, and each can be won in full. So a change to how valleys are drawn, or to the rules of an evening, changes every harvest that people have raced on.
- The week plays as before, and nobody loses a star or a best score.
- A link gives the same valleys as typing its number.
- A link never opens the long harvest to someone who has no star on Sunday.

The rest of its rules:

- One star on Sunday opens it, in the calendar and on Sunday's result. A harvest has a whole number from 1 to 9999. The page suggests one at random, takes another in digits, and refuses anything else in words.
- The harvest's number and the evening's settle the valley, which is ready within two seconds. Evening 1 has 15 bales, and each later one 3 more, up to 36. From evening 4 the cat has three perches. There's no last evening.
- A valley has at most 60 seconds of daylight, and the carter wins it with five to spare. Without the horn at most half of its bales get home, and Monday's pace never brings them all, wherever in its beat it begins. Over many valleys, the late and uneven player delivers at least four fifths.
- No barn stands on a road or another barn, roads don't cross, wagons don't run into each other, and the whole tail shows.
- The score is the bales delivered. Those that are scattered, or still traveling at nightfall, are lost. Both figures, and the best score, change when an evening is settled and not before. The harvest ends after the evening that brings the losses to 12 or more, whose deliveries count.
- There's one try at each evening, so R does nothing. From setting off until the result is settled, the calendar can't be used, and the pause card offers "Give up". That, a reload or closing the page loses all of the evening's bales, and so ends the harvest.
- While the player drives an evening, the valley, the commentary, the horn, the figures and the three switches are wholly on the screen in any window where Wednesday's are. For that, a short window has no calendar from setting off until the result's card.
- "Give up" asks first, wherever it's offered, and says what it costs. The main button, which Space works, is the one that doesn't give up, and P and Escape do the same. Asking changes no count, and a paused evening stays paused.
- Between evenings the player may play the week, or drop the harvest by beginning another. Without a link, the page opens on the saved harvest if there is one, even if it has ended.
- The carter can be watched from an evening's result, or from the last card. He changes no count.
- All of a browser's tabs share one harvest. While one is driving an evening, saved or not, no other can begin a harvest. Opening a second tab costs nothing: it says that the evening is being driven elsewhere, and offers only "Give up".
- The best score is kept with its harvest's number, apart from the harvest and the stars. A tie keeps the older, and a score of 0 sets no best. A damaged saved harvest is dropped, and costs neither.
- If the harvest can't be saved, play goes on, the open tabs go on sharing it, and it's saved at its next change for which there's room. The copy that was saved earlier is removed, since a reload would otherwise give a second try at an evening.

There are two limits to that sharing:

- **Between evenings, a harvest that couldn't be saved can give way.** A page that's opened or reloaded then doesn't know of it until its next change. A link or a number there begins a new harvest without asking, and every tab then shows the new one.
- **A page that's served without https,** other than from localhost, can't tell whether another tab is still open. So there a new tab counts as a reload, and gives up an evening that's being driven. If that evening couldn't be saved, the new tab doesn't learn of it, and a harvest that's begun there takes its place in every tab. Tabs that were open at setting off do know of it, but not when its page closes, so they go on offering "Give up".

### Links to a harvest

- "Copy link", on the long harvest's briefing and its last card, copies the page's own address, ending in `?harvest=7` for harvest 7, and says so. If the browser won't copy, the card shows the whole link. Either way, Space then works the card's main button.
- Opening a link begins that harvest afresh, in place of whatever harvest the browser had. Anything else in the address is ignored.
- If the browser has an unfinished harvest that's past evening 1, even one with the same number, the page asks first, on the card that "New harvest" shows.
- If the box would refuse the number, the page says that the link is no good. Otherwise, without a star on Sunday, it says that the harvest needs one. Either way it opens as it does without a link. The message is in the title's place until an evening starts, and gives way to the notice about saving.
- A link is used once, and is taken out of the address as the page opens. So a reload never begins the harvest again, or buys a second try at an evening.
- A link never drops an evening that has been set off on, even evening 1 or one that couldn't be saved, since its bales have to be counted. It waits, and the card about the other tab says so. If that evening is given up, or its page has been closed, the link goes ahead. If it's played out, the page asks first, so that its result isn't swept from the other tab. A link that's waiting doesn't interrupt the week.

## What's proved

These hold for any valley and any blowing of the horn, in each tick that runs to its end. That the code never panics isn't proved, and nor is it that the page blows the horn just when it's held. There are 60 ticks to a second, and a pace is one unit of the picture.

- **The horn.** Until the evening is over, each tick of the horn slows every wagon on the road that hasn't yet stopped, and 150 ticks halt any of them. Each moves along its road by just its speed. From a trot, a cart stops within 6 paces, a hay wagon in 25 to 35, and a wain in 45 to 60.
- **Weight.** Under the horn, a heavier wagon that was as fast as a lighter one rolls at least as far. From half speed or more it rolls farther, and is still moving when the lighter one stops. When the horn ends, a cart gains speed at once, a hay wagon after 10 ticks and a wain after 18, and of two that were standing, the lighter has always gone farther once it moves. These are about one blast or one silence, and wagons that stay on the road through it. What a rhythm of blasts achieves is only tested.
- **Sight.** A barn hides a point just when the straight line to it from the cat's eyes meets the barn's front wall. The cat takes its perches in turn, and a wagon's place is on its road, between the bends on either side. The curve from one bend to the next is only tested.
- **The target.** While it's watching, the cat looks at the most tempting wagon that's moving, on the road, between the fields and the yard, and not hidden, if there is one. It crouches for no other. More speed, more hay and more surprise never make a wagon less tempting, and one that trots out of hiding is over twice as tempting as any whose surprise has worn off. How speed weighs against hay, how soon surprise and interest wear off, and who wins a tie are only tested.
- **The cat does pounce.** Its interest grows in the wagon that it watches, by how tempting that is, and fades in the others. It crouches in the tick in which that interest is full. So if one wagon trots in view and stays the most tempting, a watching cat crouches within 313 ticks. That it pounces while its gaze moves from wagon to wagon is only tested.
- **The pounce.** A crouch lasts just 66 ticks and a leap 24, and then the paws land. No wagon is lost without those 90 ticks of warning, and the landing spot never changes from the crouch until the cat is back on the ridge. That's 140 ticks after it lands, or 270 if it caught an empty cart.
- **The aim.** If the horn stays quiet after a crouch, the paws come down right on the wagon that the cat chose. That leaves out a wagon that's home by then, or too near the fields or the yard for the whole circle to fit. For such a wagon, all that's proved is that the spot is in the valley.
- **The commentary in a pounce.** From the crouch until the paws land, the line stays the same, and is about the kind of wagon that the cat picked. If it says to blow, a horn that's held from the very tick of the crouch saves that cart. Nothing is proved about a later blast, though the line stays up. That it does say to blow for a cart that's away from the fields is only tested.
- **The commentary before one.** While the cat is watching and the evening isn't over, the line warns of the hay just when a load in the valley has a ring at least two fifths full. Otherwise it's about a cart just when one in the valley has such a ring. Every line's words and color, and when the other lines show, are only tested.
- **The bales.** Traveling, delivered and scattered always add up to the bales that set out, and each bale is under the heading for what became of its wagon. A wagon is batted just when it's within the paws' reach as they land. Hay is delivered in the tick in which it reaches the fence, and nowhere else. Neither is ever undone. That the reach is 52 paces is only tested.
- **The evening.** It's over just when night has fallen or no hay is left on the road, and the cat isn't crouching or leaping. That's at most 90 ticks after nightfall, and then the tally can't change.
- **The record.** Noting a result never lowers that day's best or changes another day's, and merging two records keeps the better of each. How many stars a result earns, and which days they open, are only tested.

For the long harvest:

- **The valleys.** These rules are checked on every call, by playing the evening, and it's proved that no valley that fails the check is given out: it has the right bales and at most 60 seconds of daylight, the carter's tune brings every bale home with five to spare, at most half get home without the horn, and Monday's pace from the first tick doesn't bring them all. That the search ends, and how soon, are only tested, and so are the perches, how a valley looks and how the late and uneven player does.
- **The count.** A harvest's score and losses always add up to the bales of the evenings that are over, and it has ended just when 12 or more are lost. Neither figure ever falls. Within one copy of the harvest, no evening is set off on twice or counted twice. Settling an evening adds what was delivered to the score and the rest to the losses, and giving up loses it all.
- **The best.** Comparing the best with a harvest, or with another tab's best, gives the higher score, with its harvest's number, and a tie keeps the older.
- **Links.** The choice between refusing, waiting, asking and beginning follows the rules above, and is for the link's number. It's never to begin while the harvest that the tab knows of has an evening being driven, or to begin unasked if that harvest is unfinished and has a score. That the tab knows of another's harvest, saved or not, reading the number from the address, carrying out the choice, that the valleys are those of the typed number, using a link once and copying one are only tested.

Three things are proved about the page itself, and they rest on Stet's experimental model of a page:

- **Results.** Whenever the page hands in a result, for the record or for the count, it's the delivered bales of the evening on the screen. That tally can no longer change, and the player is driving, not the carter.
- **Sunday's star.** The step that takes a link into the long harvest is reached only with a star on Sunday. That a link has no other way in is only tested.
- **Giving up.** The step by which the player gives up an evening is taken only while the page is set to ask about it. That's checked on every call. That the question then shows, what it says, and that no one spot both asks and answers are only tested.

The rest of keeping score is only tested, for the record, the count and the best alike: that every result is handed in and added, that it goes to the right evening of the long harvest, that the player drove it from the start, and that it's saved and stays the same through reloads and across tabs.

## What's only tested

Everything that the page shows is. Tests in Chromium play whole evenings, and try held keys, several fingers, a hidden tab, full storage, random presses, three frame rates and a hundred sizes of window. The notice about saving is tried in all those sizes, in play and beside every card. One checks the horn against what's held over 200 drawn moves, and all of them check that a settled result is in the record. A script wipes the canvases, as a restart of the graphics driver does. They read back the figures, and read pixels for the shade from each of two perches, the landing circle, the interest ring and the wagons. They also read the cat's warnings: its pupils, the beam of its gaze, the rise and lash of its tail, and its crouch, frame by frame until the paws land. The tail and the crouch are tried with the cat lying each way, and with less motion asked for. The whole tail is checked against the picture's edges at every perch, all through its lash. Other tests show that every evening can be won in full, and that none earns a star without the horn. They also play all 600 steady rhythms on every day, and the late and uneven player from Wednesday on. That player is a model, and no person has tried the later days as they're now tuned.

For the long harvest, tests check every rule for a valley on the first ten evenings of harvests 1 to 20, on evening 50 of harvest 9999 and on drawn ones, and pin those 200 valleys so that they can't change unnoticed. The late and uneven player delivers about 92% of their bales. Tests in Chromium reload, close and give up in mid-evening, use up to three tabs, and try damaged saves and full storage. A script times the valley that takes the most sketches of any harvest's first ten evenings, and tries a reload in a browser that has no locks. A browser has no lock on its storage, so if two tabs set off within a few milliseconds, the later save wins and the other tab stops. If neither can save, they may disagree until the harvest's next change. Those races aren't tested.

For saving, tests fill Chromium's storage to its real limit, clear it, and have other tabs write to it. Drawn ones check that a result saves every star and the best score whatever came before, and that three tabs follow a plain model of one harvest, with room and without. The limits for a page without https are only tested with one tab.

"Give up" is tapped over and over at its middle and corners in four touch windows, and measured against its question's yes in the hundred sizes. An evening of the long harvest is compared with Wednesday in 84 more windows, most of them small, by touch and by mouse. The help is opened over the cards of the week and of the long harvest.

For links, tests in Chromium open good and bad ones, reload after them, open them while another tab wins, loses, gives up or is closed, and copy them by mouse and by key. The two messages are tried in the hundred sizes of window, and the cards that copy in five. A script tries the built site with a clipboard that refuses, and with none.

The tests check which sounds are asked for, but not how they sound. The page has only been tried in Chromium.

## The code

It's all in site/src, with each file's tests beside it. `Harvest` there is one evening's play, and `LongHarvest` is the count over many.

| Files | What they hold |
|-|-|
| loads, valley, wagon, cat, attention, harvest | The rules and their claims, in whole numbers, with no vars or views. Start at `Harvest.step`. |
| promises, weight | What's proved about many ticks of play. Nothing imports them into the page, but `stet prove` checks them. |
| week, carter, record, remarks | The seven evenings, a winning tune for each, the player's stars and the commentary |
| sketch, countryside, long_harvest, link | The long harvest's valleys, which are drawn at random until one is fair, its count, and what a link does |
| session, saved, unsaved, this_page, invitation | The page's state, what the browser keeps, how tabs share a harvest that it won't, whether another tab is still open, and following a link |
| app, screen, horn, tally, cards, long_cards, sharing, calendar, commands, help | The views |
| picture/, sound/ | What's drawn on the canvas, and what's heard |

A change to the rules or to a map may spoil the carter's tunes, or change who can win a day. carter.tests says how to find new tunes, and difficulty.tests checks who wins. A change to the rules, to sketch or to how the carter improvises may change the long harvest's valleys, which countryside.tests pins. A change to a timing or a weight has to be made in promises or weight too, which write their numbers out.

The page uses Stet's look, icons, dialog, shortcuts and tooltips. The cards before and after an evening aren't dialogs, since the week and the switches have to stay usable beside them. Nor is the question about giving up, since a dialog's buttons fall where the window puts them, which could be under the thumb that asked. The commentary isn't made of toasts, since it's one line that follows the cat and mustn't cover the valley. Nor are the notice about saving and the messages about links, since a toast floats over the page, and a phone has no corner to spare. No other part fits.

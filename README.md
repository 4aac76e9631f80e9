# Hay Past the Cat

A game with one button. The giant's cat lies across the valley at harvest time, and pounces on whatever moves most temptingly. You have a horn that halts every wagon at once. Hay rolls on and is slow to start, while empty carts stop short and dart off, so short blasts turn the cat toward the carts as the hay creeps home.

Hold **Space**, the horn's button or the picture to blow. **P** pauses, **R** starts again, **M** switches the sound, and **?** explains the rest. There are seven evenings, each about a minute long. If one has you stuck, watch the old carter drive it.

    stet run --watch    # serves it at http://127.0.0.1:8080
    stet test           # runs the tests, for which it needs Node 22.15 or later, and Chromium
    stet prove          # proves the claims
    stet release        # writes the site to site/dist

It's written in Stet, whose pages are experimental.

## The rules

From SPEC.md:

- The horn orders every wagon to stop. Heavy ones roll on longer, and light ones start sooner.
- The cat chooses its target from motion that it can see.
- It always crouches before it strikes, and from then on its landing spot is fixed.
- Every bale is counted as traveling, delivered or scattered.

Where SPEC.md is silent, this was decided:

- A barn hides a wagon if the line from the cat's eyes to the wagon's middle crosses the barn. That ground is drawn in shade. The cat ignores the yard beyond the fence, and the fields off the left edge.
- The cat watches one wagon at a time. Its interest in that one grows, and in the others fades. It crouches when its interest in one is full, and aims for where that one would be if the horn stayed quiet.
- From the crouch until the paws land, the commentary names the kind of wagon that the cat crouched for, hay or empty cart, even if that hay gets home in the meantime.
- The paws bat every wagon in the red circle, seen or not. A batted wagon is gone for the evening. An empty cart keeps the cat busy for longer than hay or a miss does.
- An evening ends with the last load or at nightfall, though a pounce that has begun is played out. Hay that's still out then, even if it hasn't left the fields, stays counted as traveling.
- One star opens the next day, and three take every bale. The best of each day is kept in the browser. The carter's drives earn nothing.
- Nothing in the rules is random, so the same blasts always bring the same result.

## What's proved

These hold for any valley and any blowing of the horn, in each tick that runs to its end. That the code never panics isn't proved.

- **The horn.** Until the evening is over, each tick of the horn slows every wagon on the road that hasn't yet stopped.
- **Weight.** By the formulas for speed, a heavier wagon that's at least as fast as a lighter one stays so under the horn. Afterward the lighter one pulls first, and if it's at least as fast, stays so. That wagons follow those formulas, and how far each rolls, is only tested.
- **The target.** The cat only crouches for a wagon that's moving, is still on the road and isn't hidden by a barn, and no other that it can see is more tempting. Working out where the cat and a wagon are, what a barn hides, how tempting a wagon is, and where to aim is only tested. So is that the cat pounces at all.
- **The pounce.** A leap only follows a whole crouch, and the landing spot never changes from the crouch until the cat is back on the ridge.
- **The commentary.** When the cat crouches, the line that's chosen is the one for the kind of wagon that it picked, and it stays the same until the paws land. The line's words and color, and when the other lines show, are only tested.
- **The bales.** Traveling, delivered and scattered always add up to the bales that set out. A wagon is batted just when it's under the paws as they land, hay is only delivered at the fence, and neither is ever undone. Timing the landing, measuring the paws' reach, and putting each bale under the right heading are only tested.
- **The record.** Noting a result never lowers that day's best or changes another day's. Saving it is only tested.

## What's only tested

Everything on the page is. Tests in Chromium play whole evenings, and try held keys, several fingers, a hidden tab, full storage, random presses and five sizes of screen. They read back the figures, and read pixels for the shade, the landing circle, the interest ring, the wagons and the cat's pupils. Other tests show that every evening can be won in full, and that none earns a star without the horn.

The tests check which sounds are asked for, but not how they sound. The page has only been tried in Chromium.

## The code

It's all in site/src, with each file's tests beside it.

| Files | What they hold |
|-|-|
| loads, valley, wagon, cat, attention, harvest | The rules and their claims, in whole numbers, with no vars or views. Start at `Harvest.step`. |
| week, carter, record, remarks | The seven evenings, a winning tune for each, the player's stars and the commentary |
| session, saved | The page's state |
| app, screen, horn, tally, cards, calendar, commands, help | The views |
| picture/, sound/ | What's drawn on the canvas, and what's heard |

A change to the rules or to a map may spoil the carter's tunes. carter.tests says how to find new ones.

The page uses Stet's look, icons, dialog, shortcuts and tooltips. The cards before and after an evening aren't dialogs, since the week and the switches have to stay usable beside them. The commentary isn't made of toasts, since it's one line that follows the cat and mustn't cover the valley. No other part fits.

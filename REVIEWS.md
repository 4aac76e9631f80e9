# Reviews

## 2027-01-09, at 8787031

Two small bugs, and none in the rules of an evening. Below, "harvest 8" is a saved harvest that waits at evening 3, with a score of 30 and 3 lost, in a browser that has a star on Sunday.

### What was tried

- The built site in Chromium, by real keys, mouse and touch: 14 odd addresses, a link without the star, links in the same tab and in a second one, Back and Forward in mid-evening, a site without https, storage that's really full or blocked, double clicks and taps, a held Enter, and the last card with a refused copy in six sizes down to 320 by 568.
- The proved rules, in a test that isn't committed: 1,500 evenings under a random horn, with 4,577 pounces. The tally, the 90 ticks of warning, the fixed spot, sight and the advice to blow all held. Each of 1,500 drawn valleys, up to evening 300, was tidy and beat Monday's pace from a random place in its beat.
- Not tried: any other browser, a real phone, the sound, and the race of a few milliseconds between tabs.

### Bugs

**1. With storage full, a link neither waits nor asks, and the harvest that's being driven is never saved again.**

- Input: open harvest 8, and fill the site's localStorage to its limit under another key. Press "Set off", and pause. The page says "Your harvest couldn't be saved." Open `?harvest=7` in a second tab. Go back to the first, and bring all 21 bales home. Remove the filler, set off on evening 4, and reload.
- Right answer: the link waits for the evening, and then asks. README.md says that a link never drops an evening that has been set off on, that it asks first past evening 1, and that all tabs share one harvest. With a second tab that has no link, harvest 8 is saved again as evening 3 is settled, even with the filler there, and a reload finds it at evening 4 with 51.
- What it did: the second tab began harvest 7 at once, with no question or warning. The two tabs then showed different harvests. The first went on saying that it couldn't save, even once there was room. The reload opened on "Harvest 7, evening 1", and harvest 8 was gone. Its best score of 51 was kept.

**2. Opening the help changes the harvest number that was typed.**

- Input: on harvest 8's briefing, press "New harvest" and type 4321. Press "How to play", then "Close", and then Space.
- Right answer: harvest 4321 begins. That's the number that was typed, and only the same number gives a friend's valleys.
- What it did: the box went back to the page's random suggestion, with the focus on "Begin". Space dropped harvest 8, and began harvest 9408.

### For the owner to decide

Each of these was seen, and may be meant.

- **A link can be lost without being answered.** Pause harvest 8 in mid-evening, and open `?harvest=7` in a second tab, which says that the link will wait. Win the evening in the first tab, and play on until the harvest ends. The second tab asked its question while it was out of sight, and took it down again. It now shows "Harvest 8 is over", with nothing about harvest 7 on the page or in the address.
- **A link can end a harvest in mid-evening, unasked.** That happens when it's opened in the tab that's driving, and, on a site without https, in any tab. Harvest 8 gave way to "Harvest 7, evening 1", and its last card never showed. README.md counts both as a reload, but the ticket asks first for any unfinished harvest past evening 1.
- **With storage full, a reload in mid-evening removes the harvest without a word.** The page opens on Sunday, with no last card. Only the best score is left. README.md chose this over a second try.
- **"Blow to save the cart" stays up after it's too late.** The proof is for a horn that's held from the very tick of the crouch. Over 332 such crouches, blowing 0.6 seconds late saved every cart, and 0.7 seconds late saved none. The line shows for 1.5 seconds.
- **A slow phone may miss the two seconds for a valley.** Evening 7 of harvest 9305, the slowest known, took 0.55 seconds here. With Chromium's processor slowed six times, it froze the page for 3.8 seconds.

## 2027-01-09, at c824f3e

Three more small bugs, and again none in the rules of an evening. The program hasn't changed since the review above, so this one looked elsewhere. "Harvest 8" is as above.

### What was tried

- The built site in Chromium: about 5,700 random clicks, taps, keys, turns of the screen and reloads, through the week and the long harvest. The tally, the count, the record and the best all held. The horn never stuck, and its notes always stopped with it.
- A second tab that's frozen while the first plays on and closes, a tab that crashes, and quitting the browser in mid-evening. Each evening was counted once.
- Stars and a best score that couldn't be saved, once there was room again. Caps Lock, a Russian keyboard, a mouse's layout, large text, high contrast, 30 sizes of window, the site in a folder, and memory over three minutes of play.
- In a test that isn't committed, 6,000 valleys from evenings 11 to 60. All differed, were tidy and beat Monday's pace, and the late and uneven player delivered 93%. With the horn quiet, the line gave at least 0.3 seconds of warning before each of 24,184 crouches for hay.
- Not tried: any other browser, a real phone, a screen reader, and listening to the sound.

### Bugs

**1. After one failed save, a tab can stop saving stars for good, though there's room again.**

- Input: in a new browser, fill the site's localStorage to its limit under another key, and win Monday. The page says "Your stars couldn't be saved." Remove the filler. In a second tab, play Monday without the horn, which brings 6 bales home, and close that tab. Back in the first, win Tuesday and Wednesday, and reload.
- Right answer: three stars on each of the three days. README.md says that each day's best is kept as soon as it can't change, and that nobody loses a star. Without the second tab, Tuesday's result is saved and takes Monday's with it.
- What it did: neither evening was saved, and the notice stayed up, though the sound setting saved at once. After the reload, Monday had no star, and Tuesday and Wednesday were locked.
- It happens with one tab too. With Monday saved, fill the storage and win Tuesday. Make room by clearing the site's data, and win Wednesday. That isn't saved either. The first bug of the review above is like this one, but is about the harvest and a link.

**2. On a phone that's on its side, the long harvest pushes the commentary and Pause off the screen.**

- Input: open harvest 8 in a touch window of 667 by 320, or 800 by 280, and press "Set off". Those are about what a small phone has left under its browser's bars.
- Right answer: the commentary and the switches are wholly on the screen, as they are on Wednesday at both sizes. That line is what the player is taught to watch, and this evening has only one try.
- What it did: the page scrolled, and the window's edge cut off the bottom third of the line. At 800 by 280, the icons for Pause, the sound and the help were also above the top edge. The line was cut at 568 by 320, 667 by 331 and 780 by 304 too, and was whole at 750 by 342.

**3. In high contrast, the sound switch can't be seen while the sound is on.**

- Input: open the page with `forced-colors: active`, which Windows' contrast themes set.
- Right answer: the switch shows between the help and Pause, as it does once M has turned the sound off.
- What it did: it left a gap there. The switch was white on white in the light theme, and black on black in the dark one. In the dark one, the chosen day's name was also black on dark purple.

### For the owner to decide

Each of these was seen, and may be meant.

- **On an upright phone, "Give up" appears under the thumb.** If the window loses the focus in the long harvest, the pause card takes the horn's place. At 390 by 664, "Give up" is then just right of where the horn's middle was. One tap there ended harvest 8, with no question.
- **Space stops working a card after a click on the picture.** That's so on a briefing, in a pause and while studying the valley, and after a click on a card's heading too. Space then does nothing.
- **The built site is blank in a folder.** Served at `/games/hay/`, it asks for its script at the top of the site, and shows nothing. That's Stet's default, but README.md doesn't say so, and "Copy link" takes care to keep the page's path.

# Reviews

## 2027-01-09, at 8787031

Two small bugs, and none in the rules of an evening. Below, "harvest 8" is a saved harvest that waits at evening 3, with a score of 30 and 3 lost, in a browser that has a star on Sunday.

### What was tried

- The built site in Chromium, by real keys, mouse and touch: 14 odd addresses, a link without the star, links in the same tab and in a second one, Back and Forward in mid-evening, a site without https, storage that's really full or blocked, double clicks and taps, a held Enter, and the last card with a refused copy in six sizes down to 320 by 568.
- The proved rules, in a test that isn't committed: 1,500 evenings under a random horn, with 4,577 pounces. The tally, the 90 ticks of warning, the fixed spot, sight and the advice to blow all held. Each of 1,500 drawn valleys, up to evening 300, was tidy and beat Monday's pace from a random place in its beat.
- Not tried: any other browser, a real phone, the sound, and the race of a few milliseconds between tabs.

### Bugs

**1. With storage full, a link neither waits nor asks, and the harvest that's being driven is never saved again.**

- Input: open harvest 8, and fill the site's localStorage to its limit under another key. Press "Set off", and pause. The page says "Your harvest couldn't be saved." Open `?harvest=7` in a second tab. Go back to the first, and bring all 21 bales home. Remove the filler, set off on evening 4, and reload.
- Right answer: the link waits for the evening, and then asks. README.md says that a link never drops an evening that has been set off on, that it asks first past evening 1, and that all tabs share one harvest. With a second tab that has no link, harvest 8 is saved again as evening 3 is settled, even with the filler there, and a reload finds it at evening 4 with 51.
- What it did: the second tab began harvest 7 at once, with no question or warning. The two tabs then showed different harvests. The first went on saying that it couldn't save, even once there was room. The reload opened on "Harvest 7, evening 1", and harvest 8 was gone. Its best score of 51 was kept.

**2. Opening the help changes the harvest number that was typed.**

- Input: on harvest 8's briefing, press "New harvest" and type 4321. Press "How to play", then "Close", and then Space.
- Right answer: harvest 4321 begins. That's the number that was typed, and only the same number gives a friend's valleys.
- What it did: the box went back to the page's random suggestion, with the focus on "Begin". Space dropped harvest 8, and began harvest 9408.

### For the owner to decide

Each of these was seen, and may be meant.

- **A link can be lost without being answered.** Pause harvest 8 in mid-evening, and open `?harvest=7` in a second tab, which says that the link will wait. Win the evening in the first tab, and play on until the harvest ends. The second tab asked its question while it was out of sight, and took it down again. It now shows "Harvest 8 is over", with nothing about harvest 7 on the page or in the address.
- **A link can end a harvest in mid-evening, unasked.** That happens when it's opened in the tab that's driving, and, on a site without https, in any tab. Harvest 8 gave way to "Harvest 7, evening 1", and its last card never showed. README.md counts both as a reload, but the ticket asks first for any unfinished harvest past evening 1.
- **With storage full, a reload in mid-evening removes the harvest without a word.** The page opens on Sunday, with no last card. Only the best score is left. README.md chose this over a second try.
- **"Blow to save the cart" stays up after it's too late.** The proof is for a horn that's held from the very tick of the crouch. Over 332 such crouches, blowing 0.6 seconds late saved every cart, and 0.7 seconds late saved none. The line shows for 1.5 seconds.
- **A slow phone may miss the two seconds for a valley.** Evening 7 of harvest 9305, the slowest known, took 0.55 seconds here. With Chromium's processor slowed six times, it froze the page for 3.8 seconds.

# Reviews

## 2027-01-08, at 8b8361b

Two bugs, both small. I found no wrong verdict for the noises that sounded, and nothing lost from the album.

### Bugs, worst first

**1. On a slow device, a double click on "Begin" or "Try again" turns heads.**

- Input: in Chromium, on its own audio clock, slow the CPU six times (`Emulation.setCPUThrottlingRate`). "Begin" then takes about 4 s, where it takes under 1 s at full speed. Open 1968, click or tap "Begin" twice, 180 ms apart, and touch nothing more.
- Right answer: no noise, and "Nobody turned round", as at full speed. Both clicks were made on the button, seconds before the recital began. The owner called the same thing a fault for "Carry on", since it costs a perfect evening through no slip of the player's.
- What it did: it undid the first twist. The walk home said "Heads turned once", and the slip was "A crackle had no cover, round 1, 0.136 s". The crackle came in 7 of 8 tries, by mouse and by finger, and in the one try of "Try again". It came in both tries at eight times slower, and in none of 8 at four or five times slower.

**2. When looking back, one lost note's heart can hide the number on another.**

- Input: in 1977, hold from 5.4 to 6.15 s and from 27.5 to 28.25 s, which loses notes 4, 5 and 6. Choose "Look back".
- Right answer: 4, 5 and 6 can all be read. The ticket says of a lost note's heart, "Keep the number readable", though it names only the gold line, which is mended.
- What it did: in both rounds, the heart of 6 covers the top of the 4. With more notes lost, the same happens to 9, 14, 23, 28, 31 and 34. The list of slips still gives the numbers.

### For the owner to decide

- **Should 1977 offer the toffees of 1972, 1996 and 2005?** The ticket offers any year that has a window, and these three are disabled. I agree that none can be opened perfectly there, so the ticket and the spec conflict.
- **Should "It tastes the same." follow the toffee?** In 2006 it's shown for the mint toffee too, though the ticket says that the hints follow the toffee.
- **Should "Show me how" leave more room?** Copying 1968's, with each press 30 ms late and each peel let go 30 ms early, leaves the toffee wrapped. With the penny in 1972, it turns heads as well.
- **Should the page say when it's waiting for sound?** If the browser withholds it after "Begin", the glass stands still, and after 8 s the hint still says "Tap to twist". That follows the rule, but looks like a hang.
- **Does a late noise matter on a slow device?** At six times slower, one crackle of six reached the audio clock 13 ms after the moment at which it was judged.

### What I tried

All of it was on the built page in headless Chromium. I didn't listen to it, or use a real phone or another browser.

- 92 random evenings, half of them retakes, across all 46 choices of year and toffee, with moves within 1 ms of the notes' edges, pauses and stopped sound. On a stand-in clock, the scheduled noises and humming, the verdict and the slips all matched a separate model. No brought toffee changed the album.
- All 46 demonstrations, and the moves of the ticket's cases 2, 3, 4 and 6. Roughly case 2 again, by touch on the real audio clock, at full speed and four and six times slower.
- Two tabs playing the same year, storage that's full or blocked (the page says so, and plays on), leaving the tab while a recital starts, the browser's Back, Escape over and over, and drumming through a whole solo.
- The toffee list by keyboard and mouse, and each screen at 320×568, 360×640 and 740×340.

# Reviews

## 2027-01-08, at 8b8361b

Two bugs, both small. I found no wrong verdict for the noises that sounded, and nothing lost from the album.

### Bugs, worst first

**1. On a slow device, a double click on "Begin" or "Try again" turns heads.**

- Input: in Chromium, on its own audio clock, slow the CPU six times (`Emulation.setCPUThrottlingRate`). "Begin" then takes about 4 s, where it takes under 1 s at full speed. Open 1968, click or tap "Begin" twice, 180 ms apart, and touch nothing more.
- Right answer: no noise, and "Nobody turned round", as at full speed. Both clicks were made on the button, seconds before the recital began. The owner called the same thing a fault for "Carry on", since it costs a perfect evening through no slip of the player's.
- What it did: it undid the first twist. The walk home said "Heads turned once", and the slip was "A crackle had no cover, round 1, 0.136 s". The crackle came in 7 of 8 tries, by mouse and by finger, and in the one try of "Try again". It came in both tries at eight times slower, and in none of 8 at four or five times slower.

**2. When looking back, one lost note's heart can hide the number on another.**

- Input: in 1977, hold from 5.4 to 6.15 s and from 27.5 to 28.25 s, which loses notes 4, 5 and 6. Choose "Look back".
- Right answer: 4, 5 and 6 can all be read. The ticket says of a lost note's heart, "Keep the number readable", though it names only the gold line, which is mended.
- What it did: in both rounds, the heart of 6 covers the top of the 4. With more notes lost, the same happens to 9, 14, 23, 28, 31 and 34. The list of slips still gives the numbers.

### For the owner to decide

- **Should 1977 offer the toffees of 1972, 1996 and 2005?** The ticket offers any year that has a window, and these three are disabled. I agree that none can be opened perfectly there, so the ticket and the spec conflict.
- **Should "It tastes the same." follow the toffee?** In 2006 it's shown for the mint toffee too, though the ticket says that the hints follow the toffee.
- **Should "Show me how" leave more room?** Copying 1968's, with each press 30 ms late and each peel let go 30 ms early, leaves the toffee wrapped. With the penny in 1972, it turns heads as well.
- **Should the page say when it's waiting for sound?** If the browser withholds it after "Begin", the glass stands still, and after 8 s the hint still says "Tap to twist". That follows the rule, but looks like a hang.
- **Does a late noise matter on a slow device?** At six times slower, one crackle of six reached the audio clock 13 ms after the moment at which it was judged.

### What I tried

All of it was on the built page in headless Chromium. I didn't listen to it, or use a real phone or another browser.

- 92 random evenings, half of them retakes, across all 46 choices of year and toffee, with moves within 1 ms of the notes' edges, pauses and stopped sound. On a stand-in clock, the scheduled noises and humming, the verdict and the slips all matched a separate model. No brought toffee changed the album.
- All 46 demonstrations, and the moves of the ticket's cases 2, 3, 4 and 6. Roughly case 2 again, by touch on the real audio clock, at full speed and four and six times slower.
- Two tabs playing the same year, storage that's full or blocked (the page says so, and plays on), leaving the tab while a recital starts, the browser's Back, Escape over and over, and drumming through a whole solo.
- The toffee list by keyboard and mouse, and each screen at 320×568, 360×640 and 740×340.

## 2027-01-08, again, at 19ed3a2

Four more bugs, all small, and each needs an unusual device, setting or gesture. Nothing was lost from the album. The code hasn't changed since the review above, so its bugs and questions stand.

### Bugs, worst first

**1. On a phone, Pause does nothing while a finger is peeling.**

- Input: by touch, in 1977, put a finger on the picture at 3.6 s and keep it there. Tap Pause with another finger at 5.0 s, and lift the first at 7.0 s.
- Right answer: the card comes up at 5.0 s, and nobody turns round. README.md says that pausing "lets go of the wrapper", and a phone has no Escape.
- What it did: no card came up, the rustle went on, and heads turned: "A rustle ran over by 695 ms". On the real audio clock, Pause failed in 3 of 3 tries, and worked in both where the first finger had been lifted.

**2. If the audio device has a low sample rate, the echo drowns a noise that still turns heads.**

- Input: give the page's `AudioContext` a rate of 16,000 Hz, as a Bluetooth headset may have when its microphone is in use. I forced the rate, and had no such headset. In 1968, tap at 4.5 and 7.0 s, and hold from 37.95 to 38.1 s, under a soft note.
- Right answer: the music is quieter than that rustle, as it is at 48,000 Hz, where their RMS levels are 0.033 and 0.054. The spec says that cover is "judged by what actually sounds", and README.md leaves the echo out because it's "fainter".
- What it did: the slip was "A rustle had no cover", though the music measured 0.097 and the rustle 0.053. That's louder than a firm note, and the echo alone was three times the violin. At 24,000 Hz the music measured 0.061. At 16,000 Hz, all seven solos have a soft note that measures louder than a rustle.

**3. Letting go of the mouse doesn't end a peel while its right button is down.**

- Input: in 1968, tap at 4.5 and 7.0 s. Hold the left button from 10.5 to 12.2 s, and the right one from 11.0 to 13.0 s.
- Right answer: the rustle ends at 12.2 s, and nobody turns round. The right button can't take hold of the wrapper, so it shouldn't keep hold of it.
- What it did: it rustled until 13.0 s, and heads turned: "A rustle ran over by 600 ms".

**4. In high contrast, the chosen slip can't be read.**

- Input: emulate `forced-colors: active`. In 1968, tap at 4.5 and 8.5 s, and hold from 10.5 to 12.2 s. Choose "Look back", and then the slip.
- Right answer: its words and its time can be read, as they could before it was chosen.
- What it did: in the light scheme, "A crackle had no cover" was white on pale gold. In the dark scheme, its time was. During the recital, the row of steps also showed neither which were done nor how far the peel had got, and in the light scheme Pause was black on the dark wall.

### For the owner to decide

- **Should hearing a note's twin count?** In 1968, taps at 4.5 and 24.3 s lose note 3, though she hears the same bar cleanly twice, as bar 5. README.md says so, but the programme doesn't, and the spec says that she hums "the notes heard cleanly at least once".
- **Should the hint change once the solo is over?** During the applause, a wrapped toffee still has its "Tap" mark and "Tap to twist", but no press counts. Applause is where a player might expect the best cover.
- **Should "Start again" in a paused demonstration start the demonstration?** It starts your own evening. Someone who sits and watches gets a "no toffee" window for a year that they haven't played.

### What I tried

All of it was on the built page in headless Chromium. I didn't listen to it, or use a real phone or another browser.

- The sound with its echo, for all seven solos. At 44,100, 48,000 and 96,000 Hz it kept to the rules of cover, over any 100 ms away from a note's edges. In stereo the margin is thin: a soft note in 2005 just reaches a rustle's level. In each year's humming, just the lost notes were silent, and the rest had the right pitches.
- The output on the real audio clock, after leaving a demonstration in five ways. None of its noises came into the next evening. A hundred restarts didn't build up the audio load, and added little memory. Retakes started on time with the CPU up to eight times slower.
- What's drawn during play, at 779 moments of 28 random evenings, with speaker delays of up to 300 ms. The hearts, the clear and lit panes, the count of notes heard and the turned heads all matched a separate model.
- Letting go over Pause or outside the window, Tab or a turn of the phone during a hold, a held Enter, and a double click on "The years pass".
- An album that's cut short (it opens empty, and the old text is kept aside), one with unknown fields or missing years, and the site in a subfolder.
- Each screen at 1280×800, 390×664, 560×500 and 480×240, with large text, and the glass zoomed in. At 480×240 the first screen's words cross the window, but everything can be reached.

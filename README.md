# Toffee for the Slow Movement

Gran would like a toffee, and the violin solo has just begun. Hide each noise of the wrapper under a loud note, but she misses every note that you cover, and hums the gaps on the way home. There are seven recitals, from 1968 to 2006. The page synthesizes all of its sound.

It's written in Stet, whose pages are experimental, and has been tried only in Chromium.

    stet run --watch                  # serves it at http://127.0.0.1:8080
    stet prove --thorough
    stet test --thorough --scripts    # needs Chromium, and Node 22.15 or later
    stet release                      # writes the site to site/dist

## How to play

The music comes down the window as stained glass, and each note sounds as it crosses the gold line. Press anywhere, or use the space bar. Escape pauses.

- **Tap to twist,** under the broadest panes. **Hold to peel,** under middling or broad ones. A noise under a narrow pane, or in a silence, turns heads.
- **A stiff wrapper creaks** one beat after you let go. A ring shows where that would fall.
- **Spend different notes each time round.** A heart marks the last chance to hear one.

"Show me how" plays a recital perfectly. Sitting through a recital opens the next, however it went. The browser keeps each year's best window, going first by the toffee, then the notes, then the heads.

## Its rules

Nothing is rounded in your favor: any noise while a note is being bowed covers that note. A note does ring on for 100 ms, and can still hide a noise then. The chapel's fainter echo counts for nothing. Twists have to be 450 ms apart, and the first 150 ms of each peel only finds the edge. Pausing, or leaving the tab, lets go of the wrapper.

A noise is judged at the moment when it sounds, which is a little after you press. With a slow speaker, the mark above the line moves up to show where that will be, if the browser reports the delay.

**Proved,** for any music and any noises (unless their times overflow a 64-bit number):

- Nobody is disturbed exactly when every millisecond of every noise has a loud enough note over it. Nothing hides in a silence or under a soft note.
- The notes chosen for the humming are exactly those of the tune that were played at least once with no noise over them.
- A noise that's longer than a note's ring either turns heads or covers a note.
- Each twist that's undone has made a crackle. A stiff wrapper creaks exactly a beat after it's let go, and letting go of any other brings no creak.
- Playing a year again can't take its toffee out of the album, nor lower its count of notes once it has the toffee.

**Only tested:**

- Each of the seven recitals allows an unwrapped toffee, an undisturbed audience and a complete melody. A search finds a way, and a page test plays all seven. That way still works if all of it is moved by up to 100 ms, or if each press and release is out by up to 8 ms of its own. A peel has only 100 ms to spare over all of its holds, so larger slips can leave the toffee wrapped unless you make up the time.
- The noises that are judged are the ones that sound, and the chosen notes are the ones that are hummed. Page tests check what the speaker is sent. test/sound.mjs records one recital from the built page, and checks where its sounds and silences fall.
- In each solo, every 100 ms that's said to hide a noise measures louder than that noise's average, and a steady note that isn't doesn't. It doesn't hold moment by moment. A note counts as cover from its start, but takes up to 30 ms to swell past the noise, and a crackle's single snaps are louder than its average. While one note fades into the next, the two can be louder or quieter than the rules say. Noises that overlap are judged one at a time.
- The violin and the humming are in tune, at every pitch that's played. The sound has been measured, but nobody has yet listened to it.
- How far a peel gets, what's drawn, the gestures, pausing and saving.

## The code

- site/src/rules has the music, the wrapper, the judging and the search, with no vars or views. To add a recital, write it in pieces.stet and programme.stet, and the tests will say whether it can be played perfectly.
- site/src/sound makes the samples, and plays them through the `Speaker` port, which is also the game's clock.
- site/src/evening.stet has the state, and site/src/views draws it.

It uses Stet's look, dialogs and icons. It leaves out widgets/shortcuts, which hears a key being pressed but not let go, and widgets/toasts, since the one error message belongs in the programme beside the button that caused it.

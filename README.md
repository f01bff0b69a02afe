# Toffee for the Slow Movement

Gran would like a toffee, and the violin solo has just begun. Hide each noise of the wrapper under a loud note, but she misses every note that you cover, and hums the gaps on the way home. There are seven recitals, from 1968 to 2006. The page synthesizes all of its sound.

It's written in Stet, whose pages are experimental, and has been tried only in Chromium.

    stet run --watch                  # serves it at http://127.0.0.1:8080
    stet prove --thorough
    stet test --thorough --scripts    # needs Chromium, and Node 22.15 or later
    stet build && SITE=site/tmp/site slow/cover.mjs    # after a change to the sound
    stet release                      # writes the site to site/dist

## How to play

The music comes down the window as stained glass, and each note sounds as it crosses the gold line. Press anywhere, or use the space bar. Escape pauses.

- **Tap to twist,** under the broadest panes. **Hold to peel,** under middling or broad ones. A noise under a narrow pane, or in a silence, turns heads.
- **A stiff wrapper creaks** one beat after you let go. A ring shows where that would fall.
- **Spend different notes each time round.** A heart marks the last chance to hear one.

"Show me how" plays a recital perfectly, though with little room to spare for anyone who copies it. "Start again" in a demonstration starts your own evening. Sitting through a solo opens the next, however it went, and you needn't stay for the applause. The browser keeps each year's best window, going first by the toffee, then the notes, then the heads, and then preferring an evening that was played straight through to a retaken one.

On the walk home, "Look back" shows where you slipped and why. Choose a slip or a move there, and "Take it from here" plays the evening again from just before it.

Once a year has a window, its programme lets you bring the toffee of another year that has one.

## Its rules

Nothing is rounded in your favor: any noise while a note is being bowed covers that note. Twists have to be 450 ms apart, and the first 150 ms of each peel only finds the edge.

A note can hide a noise from its start until 100 ms after its end, while it rings on. The chapel's fainter echo counts for nothing, and noises that overlap are judged one at a time. Cover follows what each ear hears, echo and all, at any sample rate from 16,000 to 96,000 Hz. It has a limit, since it doesn't quite follow the sound at a note's very edges. By its level, a strong note would hide a rustle some 15 ms sooner and 60 ms longer, and two firm notes briefly match a crackle where they overlap. A rustle and a creak together are slightly louder than the very end of a firm note's ring.

A bar that's repeated within the tune has its own place in the humming, and hearing its twin doesn't count. Bar 1 of the Largo comes again as bar 5, but a note that's covered in bar 1 of both rounds is still a gap.

Only the mouse's main button takes hold and lets go, and it does both just as if the others were up.

Pausing, or leaving the tab, lets go of the wrapper, so a stiff one creaks a beat after you carry on. A tap on Pause works whatever other fingers are down, and lifting them afterward does nothing. Escape carries on too, but a click outside the pause card doesn't.

If the browser stops the sound during a recital or a demonstration, the game pauses just as the Pause button pauses it. It stays paused and silent until you choose, even if the browser gives the sound back first, and "Carry on" goes on from where the music stopped. If the sound is still withheld then, or is slow to start, no card comes up and no press counts until it's back, but you can pause or leave. The walk home never pauses.

A press is ignored, however long it's held, if it was made before the recital appeared or before its music started. That goes by when you made it, however late a slow device hears of it, and for every button that starts an evening or a retake.

For the first 500 ms after a pause ends, a press of the mouse or a finger on the picture is ignored, however long it's held, since it could be half of a double click. That time is on the recital's clock. The space bar counts as soon as the sound is back, and the buttons work throughout.

A noise is judged at the moment when it sounds, which is a little after you press. With a slow speaker, the mark above the line moves up to show where that will be, if the browser reports the delay. It's a known limit that a very slow device may sound a noise a little after it's judged.

The hint doesn't change for the applause, or while the sound is withheld.

In high contrast, the words and buttons take your system's colors and the pictures keep their own. Each step of the wrapper then shows its progress as a bar.

### Looking back

"Look back" shows the solo as glass, round by round, with each noise where it sounded. It marks the noises that turned heads and every playing of a lost note, says what's left of an unopened wrapper, and lists the slips. The chosen move's gold line passes behind a lost note's heart. It's a known limit that one heart may overlap another's number, which the list of slips still gives.

- A noise that turned heads is dated at its first unhidden moment. It had "no cover" if it was never hidden. If it began hidden, it "ran over" by the time from that moment to its end. Otherwise it was "early" by the time until it was first hidden.
- A lost note is dated when its last playing was first covered, and that noise caused it. Notes are numbered from 1, in the order that they're hummed.
- Slips go in order of time. In a tie, turned heads come first, and other ties go to the earlier move.
- The opening hush belongs to the first round, and the closing hush to the last. A noise that crosses into the next round is drawn in both.
- She hums on while you look. Escape goes back to the walk home, as the button does.

### Retakes

A move is a press that made a noise, with its release and any creak. "Take it from here" drops the chosen move and all later ones, which then count for nothing. A demonstration can't be retaken.

- The music starts 3 s before the dropped move's press, or at 0 if that's later, even partway through a note or a noise. The kept moves play themselves, and no pause or interruption alters them.
- The speaker takes 0.6 s to start, as it always does, and the glass waits at the music's start meanwhile, unless that's 0. The hint says when kept moves are playing.
- A press is ignored, however long it's held, if it comes before the music starts or before the last kept move is let go. The mouse or a finger also waits 500 ms from the music's start.
- The walk home judges the whole evening, and counts its retakes. "Start again" and "Try again" begin a fresh evening.
- The album marks a window that came from a retaken evening. Windows that were saved before there were retakes count as straight through. For the heads, it knows only whether they turned, and not how often.
- Only the windows are saved. Once you leave the walk home or abandon a retake, that evening can't be looked back on.

### Another year's toffee

The toffee that the programme shows is the one that's drawn, sounded and judged, for the whole evening and its retakes. It brings its own paper, steps and stiffness, and a stiff one creaks a beat of tonight's music after it's let go. With its own toffee, a recital is just as it always was, and so is its demonstration.

- The music, the story and the company stay the year's own. The advice is left out, a perfect evening gets parting words that suit any toffee, and the walk home names the one that you brought. "It tastes the same." belongs to 2006, whichever toffee you bring.
- An evening with another year's toffee never changes the album, and the programme says so.
- The choice lasts until you open a year from the album or by "The years pass". It isn't saved.
- **Three of the 42 pairings can't be chosen.** The spec says that every piece must allow the toffee, an undisturbed audience and the whole tune, and 1977's Greensleeves has too few strong notes for the twists of 1972, 1996 or 2005. Its programme lists those toffees, disabled, and says that they won't fit. Two others are possible but tight: the toffee penny in 1972, and the salt caramel in 1977.

## What's proved, and what's tested

**Proved of the rules,** for any music and any noises (unless their times overflow a 64-bit number):

- Heads turn once for each noise that has even a millisecond with no loud enough note sounding or ringing over it, and for no other. Nothing hides in a silence or under a soft note.
- The humming has exactly those notes of the tune that were played at least once with no noise over them, in order. Each has the pitch and length that the violin gave it, before it's moved down into the hummer's voice.
- Covering a note that has a heart loses it from the humming. A noise that covers just one note, which has no heart, loses nothing.
- Every noise outlasts a note's ring, so it either turns heads or covers a note.
- Each twist that's undone has made a crackle, and no twist comes too soon after the one before. Once its edge is found, a peel gets exactly as far as it has rustled. The toffee is open only when every twist and peel is done.
- A stiff wrapper creaks exactly a beat after it's let go, and letting go of any other brings no creak.
- The album keeps the better of two evenings, by the toffee, then the count of notes, then whether heads turned, then whether it was played straight through. So no window ever gets worse, and the other years are left alone. That an evening is entered correctly, and saved, is only tested.
- There's exactly one slip for each noise that turns heads. There's exactly one for each gap in the humming too, so long as the violin plays every note of the tune. Each slip has the time, reason and noise that "Looking back" gives above, and they're in that order. That the seven solos play every note, in order of time, is only tested.
- A noise is put down to a move that was pressed just as it began, or for a creak, let go a beat before.
- Making an evening's moves again on a fresh toffee leaves it just as far unwrapped, with the same noises. That a retake keeps the right moves, and makes them, is only tested.
- A recital with another year's toffee has that toffee's name, paper and wrapper, no advice, and its own music, story and company. With its own toffee, it's unchanged.
- Another year's toffee is on offer exactly when both years have windows and there's a demonstration to show. That it's the right demonstration for that toffee and tune, and that the programme lets you choose just the toffees on offer, is only tested.

**Proved of the page,** if pages run as Stet's experimental model says:

- The speaker is sent each noise that the wrapper makes, and each early end of a rustle, and no others.
- When you press or let go, it's judged at the soonest moment that the speaker says it can sound. No move is judged earlier than that, apart from those that a retake keeps. That lifting your finger or pausing does let go is only tested.
- No press counts before the music's start, or before every move that a retake keeps has been let go. Where a retake's music starts is only tested.
- No press counts if its time stamp is earlier than the moment noted for the recital's appearing, or if it has waited longer than the music has run. That each press has the right stamp, that the right moment is noted, and that later presses do count, is only tested.
- No press makes a noise or undoes any of the wrapper during a pause, or while the speaker says that its sound isn't running. That it says so at the right times is only tested.
- Every evening and retake starts with the programme's wrapper and tonight's beat, and you can choose a toffee only while the programme is open. That the programme has the toffee you chose, and that it stays in your hand whichever buttons you use, is only tested.
- Nothing is saved while another year's toffee is chosen.

The proofs don't say what comes out of the speaker, or what's drawn. Nor do they check the lengths of time given above, such as the 450 ms between twists or a note's ring of 100 ms. All of that is only tested.

**Checked when the page is built:** each demonstration is played through and judged, and is used only if it's perfect.

**Only tested:**

- Each of the seven recitals allows an unwrapped toffee, an undisturbed audience and a complete melody. A search finds a way, and a page test plays all seven.
- Each also has a way that works when every press and release is up to 100 ms out. The way that "Show me how" takes is tighter: it can be moved by 100 ms as a whole, but separate slips are checked only up to 8 ms.
- Each of the 39 pairings that can be chosen has a perfect way too, and a page test watches "Show me how" in each. Those ways can be moved by 100 ms as a whole, apart from the two tight ones, which have 25 ms and 50 ms. Separate slips aren't checked.
- The other three pairings have no perfect way. A count of the room for their twists, which shares nothing with the search, agrees. The search also finds a way through random pieces that are built to have one.
- A demonstration sounds just its plan, however slowly the page is drawn.
- The page judges the recital that it played, hums the verdict's notes and lists its slips. Random gestures in all seven, each with its own toffee and with one other, are compared with a plain model that sees only what the speaker was sent.
- A retaken evening has the noises, verdict, slips and humming of the same moves played straight through, for random evenings in all seven, each retaken twice, with its own toffee and with one other. On the real speaker, six retakes are silent until their music starts, and then match recordings of straight play, even if they start within a note or a noise, or are interrupted.
- An abandoned retake leaves the album alone, and an album from before retakes still opens.
- The real speaker plays what it's sent. The scripts in test/ record the built page through a stand-in for the audio device. They check where sounds and silences fall, the pitch and loudness of each violin note in 1968, the pitches of both hummers, the three noises, the creaks of a toffee that was brought, quick taps, pausing, leaving, the speaker's delay and the echo.
- The game pauses when the browser stops the sound, and not for a slow start. A pause is silent even if the browser restarts the sound, and the rest of the recital then matches one that was never stopped. These stops are made by a script, on the stand-in and on Chromium's own audio clock. A real one, such as a phone call, hasn't been tried.
- In each solo, any 10 ms that's said to hide a noise measures louder than that noise's average. A steady note that doesn't hide it measures quieter, over 100 ms. A crackle's single snaps are louder than its average. Noises that overlap are judged one at a time, but only one of each kind sounds at once, and a rustle and a creak together measure less than a steady firm note.
- Those levels hold in each ear too, with the echo, from 16,000 to 96,000 Hz. The gate records all seven solos at 16,000 Hz, and one soft note at five rates. slow/cover.mjs records all seven at nine more rates. The rates are a stand-in's, and no such device has been tried.
- Pause works with other fingers down. Random walks of a three-button mouse match a model of its main button alone. An early press is ignored after each button that starts an evening or a retake, and so is a double click with the processor slowed twelve times. These use Chromium's own input, but no real phone.
- In high contrast, light and dark, the words and icons on each screen measure a contrast of at least 4.5, at two sizes, and the steps that are done and the chosen slip and move look it.
- The violin and the humming are in tune, at every pitch that's played. The sound has been measured, but nobody has yet listened to it.
- What's drawn, including the hearts, the glass that you look back on, each slip's round and what's left of the wrapper. Which gestures count, and that no press does after the piece has ended. Pausing, the 500 ms after it or a retake's start, held keys and saving.

## The code

- site/src/rules has the music, the wrapper, the judging, the slips and the searches, with no vars or views. To add a recital, write it in pieces.stet and programme.stet, and the tests will say whether it can be played perfectly. They also need a way through it in `roomy_plans`, and list the toffees that won't fit it.
- rehearsal.stet finds a recital's own demonstration, and fitting.stet finds one for another year's toffee. The second finds more, but its ways differ, so using it for both would change the seven demonstrations.
- site/src/sound makes the samples, and plays them through the `Speaker` port, which is also the game's clock.
- site/src/evening.stet has the state, and site/src/views draws it.

It uses Stet's look, dialogs and icons, and extra/zoomable for the glass that you look back on. It leaves out widgets/shortcuts, which hears a key being pressed but not let go, and widgets/toasts, since the one error message belongs in the programme beside the button that caused it. The slips and moves are lists to choose from, in a fixed order, so they don't use extra/data_table, and the moves are radio buttons, which need no widgets/list_keys. The toffee is chosen with the browser's own list, since seven plain names need no widgets/combobox.

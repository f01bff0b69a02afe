# Toffee for the Slow Movement

This is a game for a web browser, which makes all of its own sound. Gran would like a toffee, and the violin solo has just begun. You can hide each noise of the wrapper under a loud note, but she misses every note that you cover, and her humming on the way home has gaps where they were. There are seven recitals, from 1968 to 2006, and each can be played so as to meet all three aims:

1. Unwrap the toffee.
2. Turn no heads.
3. Leave her the whole tune. It comes round more than once, so spend different notes each time.

## Playing an evening

With Stet installed, run this in the project's folder, and open http://127.0.0.1:8080 with your sound on.

    stet run

The music comes down the window as stained glass, and each note sounds as its pane crosses the gold line. A broader pane is a louder note, and a heart marks her last chance to hear one. Press anywhere on the picture, or use the space bar. Tap to twist the wrapper, and hold to peel it.

To try 1968, choose **Take your seat** and then **Begin**, and make these moves. The times are on the recital's clock, by which the first note comes at 3 s.

| Time | Move | What's on the line |
|-|-|-|
| 0.5 s | Tap | There's nothing yet, so heads turn. |
| 7.0 s | Tap | This is the second broad pane. |
| 10.5 to 12.2 s | Hold | This is one long middling pane. |
| 18.0 to 20.3 s | Hold | Four middling panes come together. |
| 27.9 to 29.5 s | Hold | Middling panes follow the first broad one of round 2. |
| 33.0 s | Tap | This is the next broad pane. |

After the applause, the walk home says:

> “Mrs Pugh had a good look at us,” she says. “It’ll give her an interest.”
>
> Toffee unwrapped · Heads turned once · She hums 22 of 22 notes

**Look back** shows where you slipped, and lets you retake the evening from there. **Try again** starts it afresh, and it's perfect if the first tap waits for the first broad pane, at 4.5 s. **The years pass** goes on to the next recital, and **Show me how**, on any programme, plays that recital perfectly.

## The rules

### Noises and notes

- A twist crackles, and needs a broad pane, which is a strong note. Twists have to be 450 ms apart.
- A peel rustles, and needs at least a middling pane, which is a firm note. The first 150 ms of each hold only finds the edge.
- A stiff wrapper creaks one beat of tonight's music after you let go, and a ring shows where that would fall. A creak needs the same cover as a rustle.
- A note can hide a noise from its start until 100 ms after its end, while it rings on. A noise turns heads if any of it isn't hidden, and noises that overlap are judged one at a time.
- Cover follows what each ear hears, at any sample rate from 16,000 to 96,000 Hz. The chapel's echo is too faint to hide anything.
- Any noise while a note is being bowed covers that note, and a note that's covered every time round is lost. A bar that's repeated within the tune has its own place in the humming, so hearing bar 5 of the Largo doesn't make up for its twin, bar 1.
- A noise is judged when it sounds, which is a little after you press. If the browser reports a slow speaker, the mark above the line moves up to show where that will be.

### When a press counts

A press counts only if all of these are true. Otherwise it's ignored, however long it's held.

- It was made after the recital appeared and its music started, however late a slow device hears of it.
- The solo hasn't ended, the game isn't paused and the sound is running.
- The page has no moves of its own left to play. That rules out all of a demonstration, and a retake until its last kept move is let go.
- For the mouse or a finger on the picture, 500 ms have passed on the recital's clock since a pause ended or a retake's music started, since the press could be half of a double click. The space bar and the buttons don't wait.

Only the mouse's main button takes hold and lets go, whatever others are down.

### Pausing

Pause, Escape and leaving the tab all pause a recital or a demonstration, and so does the browser stopping the sound. The walk home never pauses. A pause lets go of the wrapper, so a stiff one creaks a beat after you carry on. A tap on Pause works whatever other fingers are down, and lifting them afterward does nothing.

The game stays paused and silent until you choose, even if the browser gives the sound back first. "Carry on" or Escape goes on from where the music stopped, and a click outside the card does nothing. If the sound is still withheld then, or is slow to start, the game waits with no card, and you can pause or leave. "Start again" begins a fresh evening of your own, even from a demonstration.

### The album

Sitting through a solo opens the next year, however it went, and you needn't stay for the applause. The browser keeps each year's best window. It goes first by the toffee, then by the count of notes, then by whether heads turned at all, and then prefers an evening that was played straight through. A retaken window is marked, and one that was saved before there were retakes counts as straight through.

Only the windows are saved, so an evening can't be looked back on once you leave its walk home or abandon a retake.

### Looking back

"Look back" shows the solo as glass, round by round, with each noise where it sounded. It marks the noises that turned heads and every playing of a lost note, says what's left of an unopened wrapper, and lists the slips. The chosen move has a gold line, which passes behind a lost note's heart. She hums on while you look, and Escape goes back to the walk home.

- A noise that turned heads is dated at its first unhidden moment. It had "no cover" if it was never hidden. If it began hidden, it "ran over" by the time from that moment to its end. Otherwise it was "early" by the time until it was first hidden.
- A lost note is dated when its last playing was first covered, and that noise caused it. Notes are numbered from 1, in the order that they're hummed.
- Slips go in order of time. In a tie, turned heads come first, and other ties go to the earlier move.
- The opening hush belongs to the first round, and the closing hush to the last. A noise that crosses into the next round is drawn in both.

### Retakes

A move is a press that made a noise, with its release and any creak. When you look back, choose a slip or a move, and "Take it from here" drops that move and all later ones, which then count for nothing. A demonstration can't be retaken.

The music starts 3 s before the dropped move's press, or at 0 if that's later, even partway through a note or a noise. The speaker takes 0.6 s to start, and the glass waits at the music's start meanwhile, unless that's 0. The kept moves play themselves, as the hint says, and no pause or interruption alters them. The walk home judges the whole evening, and counts its retakes.

### Another year's toffee

Once a year has a window, its programme lets you bring the toffee of another year that has one. That toffee's paper, steps and stiffness are then drawn, sounded and judged, for the whole evening and its retakes. The choice lasts until you open a year from the album or by "The years pass".

- The music, the story and the company stay the year's own. The advice is left out, a perfect evening gets parting words that suit any toffee, and the walk home names the one that you brought. "It tastes the same." belongs to 2006, whichever toffee you bring.
- Such an evening never changes the album, and the programme says so.
- Three of the 42 pairings can't be chosen, since they can't meet all three aims. Greensleeves, in 1977, has too few strong notes for the twists of 1972, 1996 or 2005, so its programme lists those toffees, disabled, and says that they won't fit. Two others are possible but tight: the toffee penny in 1972, and the salt caramel in 1977.

### High contrast

In high contrast, the words and buttons take your system's colors, and the pictures keep their own. Each step of the wrapper shows its progress as a bar.

## Known limits

- The game has been tried only in Chromium. Its sound has been measured, but nobody has yet listened to it, or tried a real phone, a headset or an interruption such as a phone call.
- Cover doesn't quite follow the sound at a note's very edges. By its level, a strong note would hide a rustle some 15 ms sooner and 60 ms longer, and two firm notes briefly match a crackle where they overlap. A rustle and a creak together are slightly louder than the very end of a firm note's ring. A crackle is measured by its average, and its single snaps are louder.
- A very slow device may sound a noise a little after it's judged.
- "Show me how" leaves little room to spare for anyone who copies it.
- The hint doesn't change for the applause, or while the sound is withheld.
- Pause is the only button that hears a tap while another finger is down.
- When you look back, one heart may overlap another's number, which the list of slips still gives.

## What's proved

These hold for any music and any noises, unless their times overflow a 64-bit number:

- Heads turn once for each noise that has even a millisecond with no loud enough note sounding or ringing over it, and for no other. Nothing hides in a silence or under a soft note.
- The notes chosen for the humming are exactly those that were played at least once with no noise over them, in order, with the pitches and lengths that the violin gave them.
- Covering a note that has a heart loses it. A noise that covers just one note, which has no heart, loses nothing.
- Every noise outlasts a note's ring, so it either turns heads or covers a note.
- Each twist that's undone has made a crackle, and no twist comes too soon after the one before. Once its edge is found, a peel gets exactly as far as it has rustled. The toffee is open only when every twist and peel is done.
- A stiff wrapper creaks exactly a beat after it's let go, and no other wrapper creaks.
- Given two evenings of a year, the album keeps the better. No window ever gets worse, and the other years are left alone.
- There's exactly one slip for each noise that turns heads, and, if the violin plays every note of the tune, for each gap in the humming. Each has the time, reason, noise and order that "Looking back" gives.
- A noise is put down to a move that was pressed just as it began, or for a creak, let go a beat before.
- Making an evening's moves again on a fresh toffee leaves it just as far unwrapped, with the same noises.
- A recital with another year's toffee has that toffee's name, paper and wrapper, no advice, and its own music, story and company. With its own toffee, it has all of its own.
- Another year's toffee is on offer exactly when both years have windows and there's a demonstration to show.

These hold of the page, if pages run as Stet's experimental model says:

- The speaker is sent each noise that the wrapper makes, and each early end of a rustle, and no others.
- Your press or release is judged at the soonest moment that the speaker says it can sound. No move is judged earlier than that, except those that a retake keeps.
- No press counts during a pause, while the speaker says that its sound isn't running, before the music's start, or before every kept move has been let go. Nor does one whose time stamp is earlier than the moment noted for the recital's appearing, or that has waited longer than the music has run.
- Every evening and retake starts with the programme's wrapper and tonight's beat, and you can choose a toffee only while the programme is open.
- Nothing is saved while another year's toffee is chosen.

## What's only tested

No proof covers what comes out of the speaker, what's drawn, or the lengths of time in the rules. Tests check those, and these:

- **Each recital can be perfect,** and so can each of the 39 pairings on offer. A search finds each demonstration, which is judged when the page is built, and sounds the same however slowly the page is drawn. Each still works if it's moved by 100 ms as a whole, or by 25 ms and 50 ms for the two tight pairings. A year's own also survives separate slips of 8 ms, and each recital has another way that survives 100 ms. A separate count confirms that the other three pairings can't be perfect.
- **The verdict is of the evening that you played.** Random gestures in all seven recitals, with their own toffees and with others, are compared with a plain model that sees only what the speaker was sent. Each solo plays every note of its tune, in order.
- **A retake keeps the right moves, and starts in the right place.** Random retaken evenings match the same moves played straight through, and so do six recordings.
- **An evening is entered in the album correctly, and saved.** An abandoned retake leaves the album alone, and an album from before retakes still opens.
- **The programme lets you choose just the toffees on offer.** The one that you choose gets the right demonstration, and stays in your hand whichever buttons you use.
- **A press that should count does, and lifting or pausing lets go.** No press counts after the solo or during the 500 ms wait. Chromium's own input checks the time stamps, the moment noted for the recital's appearing, several fingers, a three-button mouse, and a double click with the processor slowed twelve times.
- **The speaker plays what it's sent,** in time and in tune. Scripts record the built page through a stand-in for the audio device. They also stop the sound, there and on Chromium's own clock, to see that the game pauses, stays silent and carries on.
- **Cover matches the sound,** in each ear, at ten sample rates. Any 10 ms that's said to hide a noise is louder than it, and a steady note that doesn't is quieter, over 100 ms. A rustle and a creak together, or quick taps, are quieter than a steady firm note.
- **Every screen is legible in high contrast,** light and dark, with a contrast of at least 4.5.

## For programmers

The game is written in Stet, whose pages are experimental.

    stet run --watch                  # serves it, and rebuilds it after each change
    stet prove --thorough
    stet test --thorough --scripts    # needs Chromium, and Node 22.15 or later
    stet release                      # writes the site to site/dist

Those tests measure the cover in every solo at 16,000 Hz, and one soft note at five rates. After a change to the sound, measure it at the other nine too:

    stet build && SITE=site/tmp/site slow/cover.mjs

| In site/src | What it has |
|-|-|
| rules/ | The music, the wrapper, the judging, the slips, the takes and the two searches, with no vars or views. |
| evening.stet | Which recital you're at, and the way from one scene to the next. |
| hand.stet | The take that's being played, with the toffee that's judged and the one that's drawn. |
| gestures.stet | Each key and finger, from its press to its release. |
| clock.stet, saving.stet | The moment that's being heard, and the album. |
| sound/ | The samples, and the `Speaker` port that plays them and keeps the time. |
| views/ | The pictures. |

The page tests share site/src/helpers.tests, and the scripts in test/ all drive the built page by `play`, in test/support/play.mjs.

To add a recital, write it in rules/pieces.stet and rules/programme.stet, and the tests will say whether it can be played perfectly. They also need a way through it in `roomy_plans`, its year in play.mjs, and a list of the toffees that won't fit it.

The page uses Stet's look, dialogs and icons, and extra/zoomable for the glass that you look back on. It leaves out widgets/shortcuts, which hears a key being pressed but not let go, and widgets/toasts, since the one error message belongs beside the button that caused it. The slips and moves are lists to choose from, in a fixed order, so they don't use extra/data_table, and the moves are radio buttons, which need no widgets/list_keys. The toffee is chosen with the browser's own list, since seven plain names need no widgets/combobox.

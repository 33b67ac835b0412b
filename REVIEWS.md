# Reviews

## 2027-01-09, at c291879

Two bugs were found, and no total was wrong.

### Bugs

**1. After a set, Learn shows no voiceprints.**

- **Input.** Play a Quiet Lane set of 3, type any answer and look down. Go straight to Learn, and
  press the Moon.
- **Right answer.** The Moon's voiceprint under the case, as before the set. README.md says of Learn
  "Drop each coin … and see its voiceprint", and that a finished set waits during such a visit.
- **What it did.** The Moon falls and rings, with no voiceprint. In its place is the set's legend of
  Pip, Tern, Sol and Button, which doesn't even have the Moon. Mix-ups has the legend in place of its
  voiceprint too. They came back after going to Count and leaving the set by "Change street".

**2. A set is thrown away as unsounded, though every handful was played whole.**

- **Input.** Play a Quiet Lane set of 3, and halt the browser's audio after a handful has rung out, but
  within four seconds of its start. Here the first was Pip, Pip, which was over at 2.2 seconds, and
  the halt came at 3.2. It was made by `suspend()`, as test/sets.mjs does, in place of a phone call.
  Then answer and look down.
- **Right answer.** The set is kept. README.md drops a set "if a handful couldn't be sounded", or for a
  halt "during a handful". The audio engine played all three to their ends.
- **What it did.** It said "A handful couldn't be sounded, so this set won't be kept", and saved
  nothing. With the halt at 4.2 seconds, in the same silence, a set is kept.

### For the owner to decide

- **Should a set that wasn't heard go in the history?** This limit is known, and still as README.md
  gives it. With audio that never started, and with a halt of 5.5 seconds that began before a
  handful's first landing, the page gave no warning and saved the player's wrong answer.
- **Should the player's version wait for a hidden tab?** Look down with a wrong list, and switch tabs
  while the real handful plays. The version doesn't follow it. It starts by itself when the tab is
  shown again, which here was 12 seconds later.

Three limits that the owner has settled were tried, and are as README.md says. Pip, Tern, Sol listed
as Tern, Sol, Sol is tabled as a mix-up of Pip and Sol. A reload loses the round, but not its marked
handfuls. A save that's cut short starts the player afresh without a word.

### What was tried

All but the last of these used the built page in Chromium, with real clicks, keys and timers.

- 200 handfuls with random lists, over all four streets. The verdicts, totals, saves, drills and both
  tables of mix-ups agreed with a separate model.
- Festival Night sets of 10 at three screen sizes, with 14 odd answers, and their rows replayed slowly.
- Slow replays cut short by another replay or a new set, a list of eight Sols with the guitar on,
  double clicks on each step of a round, keys with the focus on the switch or on nothing, and a screen
  320 pixels wide.
- Two tabs playing in turn, storage that's full or blocked, a hidden tab, and leaving the page and
  coming back during a set.
- That marks keep a list's order, for every handful and in-order list of up to five things of four
  kinds, with either misses or extras.

Nobody listened to the page, and no real phone was used. The bounces' peaks weren't measured again.

## 2027-01-09, a second look, at f58e95c

No new bug was found. The code hasn't changed since the review above, so its two bugs are still open.

### For the owner to decide

- **Should a coin count as heard if it never landed?** As a new player on Count, type P, T, S and B,
  0.16 seconds apart. Each key stops the drop before it, which would have landed at 0.26 seconds, so
  only the Button sounds. All four are saved as heard, and Quiet Lane opens.
- **Should two wrong names in order count as two mix-ups?** This is README.md's first limit, in a case
  with no miss and no extra. A save that has Pip, Tern, Sol listed as Tern, Moon, Sol gives one pair,
  "Pip and Moon". A player who took each of the first two for the next lower coin would practice
  neither of those mistakes.
- **Should the case stay in view on a phone that's held sideways?** At 844 by 390, pressing the Washer
  on Learn shows neither its fall nor its voiceprint, since both are off the screen. On looking down
  in a round, the running total is above the top of the screen.

Three smaller things were seen.

- At 320 pixels wide, a long name pushes the pairs' "Compare" buttons partly out of their table, which
  then scrolls sideways. It fits at 360.
- With the processor slowed six times, a replay's picture ran up to 0.17 seconds ahead of its sound.
- The four seconds in bug 2 above also err the other way. A halt 4.1 seconds into a handful that rang
  for 4.6 left the set kept, where README.md would drop it. Only the end of a ring was lost.

### What was tried

All but the last of these used the built page in Chromium.

- About 4,900 random steps across all the screens, with the page's clock sped up. There was no error,
  no handful showed early, and a review or a finished set always went back to what fell and its total.
- The bounces' peaks, measured again for all eight kinds. The four over 100% are as README.md gives
  them. The guitar peaks at 0.10 of full scale, so it can't make the loudest handful clip.
- A set played by keyboard alone from a blank save, keys with Caps Lock or a dialog open, and the
  question arriving under the Keys dialog.
- Touch at six screen sizes, double taps on a set's steps, high contrast, and all 28 pairs at once.
- A Festival Night set of 10 with the processor slowed six times. No handful was cut short.
- Leaving a round, playing in a second window and coming back by Back. No handful was lost, and the
  table of mix-ups followed the other window.
- 600 slow replays in a row. The page's memory stayed level.
- `stet test --js`, which passed the 76 tests that can run as JavaScript.

Nobody listened to the page, and no real phone, screen reader or other browser was used.

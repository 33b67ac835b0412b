# Reviews

## 2027-01-09, at c291879

Two bugs were found, and no total was wrong.

### Bugs

**1. After a set, Learn shows no voiceprints.**

- **Input.** Play a Quiet Lane set of 3, type any answer and look down. Go straight to Learn, and
  press the Moon.
- **Right answer.** The Moon's voiceprint under the case, as before the set. README.md says of Learn
  "Drop each coin … and see its voiceprint", and that a finished set waits during such a visit.
- **What it did.** The Moon falls and rings, with no voiceprint. In its place is the set's legend of
  Pip, Tern, Sol and Button, which doesn't even have the Moon. Mix-ups has the legend in place of its
  voiceprint too. They came back after going to Count and leaving the set by "Change street".

**2. A set is thrown away as unsounded, though every handful was played whole.**

- **Input.** Play a Quiet Lane set of 3, and halt the browser's audio after a handful has rung out, but
  within four seconds of its start. Here the first was Pip, Pip, which was over at 2.2 seconds, and
  the halt came at 3.2. It was made by `suspend()`, as test/sets.mjs does, in place of a phone call.
  Then answer and look down.
- **Right answer.** The set is kept. README.md drops a set "if a handful couldn't be sounded", or for a
  halt "during a handful". The audio engine played all three to their ends.
- **What it did.** It said "A handful couldn't be sounded, so this set won't be kept", and saved
  nothing. With the halt at 4.2 seconds, in the same silence, a set is kept.

### For the owner to decide

- **Should a set that wasn't heard go in the history?** This limit is known, and still as README.md
  gives it. With audio that never started, and with a halt of 5.5 seconds that began before a
  handful's first landing, the page gave no warning and saved the player's wrong answer.
- **Should the player's version wait for a hidden tab?** Look down with a wrong list, and switch tabs
  while the real handful plays. The version doesn't follow it. It starts by itself when the tab is
  shown again, which here was 12 seconds later.

Three limits that the owner has settled were tried, and are as README.md says. Pip, Tern, Sol listed
as Tern, Sol, Sol is tabled as a mix-up of Pip and Sol. A reload loses the round, but not its marked
handfuls. A save that's cut short starts the player afresh without a word.

### What was tried

All but the last of these used the built page in Chromium, with real clicks, keys and timers.

- 200 handfuls with random lists, over all four streets. The verdicts, totals, saves, drills and both
  tables of mix-ups agreed with a separate model.
- Festival Night sets of 10 at three screen sizes, with 14 odd answers, and their rows replayed slowly.
- Slow replays cut short by another replay or a new set, a list of eight Sols with the guitar on,
  double clicks on each step of a round, keys with the focus on the switch or on nothing, and a screen
  320 pixels wide.
- Two tabs playing in turn, storage that's full or blocked, a hidden tab, and leaving the page and
  coming back during a set.
- That marks keep a list's order, for every handful and in-order list of up to five things of four
  kinds, with either misses or extras.

Nobody listened to the page, and no real phone was used. The bounces' peaks weren't measured again.

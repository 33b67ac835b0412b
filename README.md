# Count the Busker's Coins

Learn the ring of six invented coins, then total a handful by ear as they bounce into an open case.
The page synthesizes all of its sound, and has no recordings. Headphones help.

1. **Learn.** Drop each coin, the button and the washer alone, gently or hard, and see its voiceprint.
2. **Count.** Pick one of four streets, each harder than the last. Five passersby toss handfuls
   while your eyes are up. List what fell, look down, and hear your version after the real one.
   Or play a set, and name the takings of a whole song.
3. **Mix-ups.** Two tables show what you took for what, and your next round drills those pairs.

Each thing's first letter is its key, and `?` lists the other keys. For more of a challenge, switch
the guitar on.

    stet run --watch      # serves it at http://127.0.0.1:8080
    stet test --scripts   # runs the tests, some of them in Chromium
    stet prove            # proves the claims
    stet release          # writes the site to site/dist

It's written in Stet, whose pages are experimental. It has been tried only in Chromium.

## Sets

Any street that's open for a round also offers a set, where you total a whole song by ear. From its
first passerby through its look down, a silent legend gives each kind's picture, name and worth.

- **Listening.** 3, 6 or 10 passersby come six seconds apart, each with an ordinary handful and never
  a drill. Each handful is played once, whole and in order. Nothing on the screen gives it away, and
  only the guitar can be sounded over it. "Pause", or hiding the tab, holds the next passerby until
  "Carry on". Before the look down, "Pack up", a reload or another screen ends the set unsaved.
- **Answering.** Type the takings in digits, from 0 to 9999. Anything else is refused with a reason,
  and an accepted answer is final.
- **Looking down.** Everything that fell lies in the case, under its exact total. Each passerby has a
  row with the takings so far, and a button to hear that handful again.
- **Keeping.** The last ten sets are listed under the streets, and each street shows its longest set
  that was spot on. A set is saved once at most, and not at all if a handful couldn't be sounded. It
  never changes what you practice, and "Forget my mix-ups" leaves it alone.

## Slow replays

The "Slow replays" switch is offered wherever a handful can be replayed. It starts off, and stays as
set until a reload. Switching it plays nothing, and leaves what's playing alone.

- **What's slowed.** "Hear it again", "What fell", "Your version", their keys, and the rows of a
  finished set. A first toss keeps its pace, as do "Compare" and what plays by itself on looking down.
- **How.** Every landing comes three times as long after the real handful's first landing, even if
  the player missed that one. Each thing keeps its force and place, and rings and rattles as usual.
- **The picture.** The case, its total and the playhead follow the slower landings. The button stays
  lit, and any passerby stays in sight, until the last thing has rung out.

## Limits

- **A list's order doesn't count, so its pairing is a guess.** The page can drill a pair that was
  never confused. Pip, Tern, Sol listed as Tern, Sol, Sol counts as a Pip taken for a Sol, though the
  player may have missed the Pip and counted a bounce. Pip, Tern listed as Tern, Pip is spot on,
  though both names may be swapped.
- **A hard bounce can peak above a gentle landing.** With the ring under it, a hard drop's first
  bounce does so for the Clover (117%), the Tern and the Anchor (112%) and the Pip (104%). What it
  adds is 3 dB softer than that landing for the Clover, and 1.5 dB for junk.
- **An unfinished round isn't kept.** A reload or "Pack up" ends it without asking, and loses the
  half-made list and the round's score so far.
- **A save that can't be read starts the player afresh,** without a word. The old text stays in the
  browser's storage, under "progress.unread".
- **The page can't notice every silence.** A set goes unkept if an audio call fails, or if the browser
  halts the sound during a handful and still has it halted when that passerby's time is up. It's
  kept after a shorter halt, on a muted device, or if the browser never lets the sound start.

## The rules, and how they're checked

**The total is the exact sum of the coins dropped.** It's proved that a total is the number of each
coin times its value, that junk adds nothing, and that the running total has just the drops that
have landed. That the screens show the right totals is only tested.

**A bounce never counts as another coin.** A handful has one entry for each thing, and its bounces
are worked out from that only to be played and drawn. It's proved that every bounce comes after its
landing, and is struck more weakly than the gentlest landing of any coin. That it leaves the total on
the screen alone is only tested, and so is how it sounds:

- It's softer than its own landing, even on top of its own kind.
- What it adds to the ring under it is softer than the gentlest landing of its own kind, and under 80%
  of the gentlest landing of any coin alone. That's by the root mean square of its first 30 ms, for
  every bounce at every force, and for the hardest drop after another of its kind.
- In a drop alone, what it adds also has a lower peak than its kind's gentlest landing. Peaks are
  compared nowhere else, since they turn on phase and noise. Counting the ring under it, a hard
  drop's first bounce can still peak above a gentle landing.

**Each kind keeps its tones however hard it lands.** It's proved that the score which the synthesizer
plays has the kind's own pitches and ring times at every force, with every tone sounded in the same
balance at every strike. It's also proved that any two kinds' lowest tones are at least 18% apart.
Turning that score into samples is only tested, by measuring their spectrum at several forces.

**The browser plays what was synthesized.** This is only tested. test/speaker.mjs records the built
page from Chromium's audio engine, and checks each kind's pitches and timing, the left and right
channels, the level, that only the guitar loops, and that the last sound is faded and stopped. It
also makes each audio call throw in turn, to see that the round goes on and the player is told of any
silence. It renders offline, so it doesn't cover a sound card or a browser's rules about autoplay.

**It also keeps them on top of its own kind.** Just after a coin lands, each of its tones is at least
80% as strong as when that drop is played alone, and no weaker than if it hadn't landed. The Moon's
two close tones are judged together, over a whole beat, and close tones of different kinds may beat.
A loud handful is then turned down as a whole, so that none clips. All of this is only tested, by
measuring the samples of up to eight of a kind, at generated gaps, forces and places.

**Practice favors the pairs that the player has actually confused.** These are proved:

- Marking accounts for everything that fell and everything that was listed, and never marks a right
  list wrong. It records one kind as taken for another only if the list had too few of the first and
  too many of the second, and it never leaves both a miss and an extra unpaired.
- The marks of the saved handfuls count each of them once, and show a pair as confused only if one of
  those lists had too few of one and too many of the other. Pairs are ranked worst first.
- A round drills no pair that the marks don't show to be confused. If they show any pair of the
  street's kinds, then three of the round's five handfuls are drills, and one is for a pair that's
  confused the most.
- A drill has at least three of its pair, with some of each and more of one than of the other. So a
  list that has their names the wrong way round is never spot on.
- Dealing never panics. Each handful has the street's number and kinds of things, which land over a
  tenth of a second apart.

It's only tested that the marks keep a list's order unless leaving it gives fewer mistakes, that the
other drills are shared out in proportion to the mix-ups, that the saved handfuls' marks are the ones
that the next round is dealt from, and that the tables show the right numbers. Nothing shows that a
pair in the marks is one that the player's ear really confused, which is the first limit above.

**The player's version differs only by their mistakes.** It's proved that it has just the things that
they listed, that a name which is paired with a real drop changes only that drop's kind, and that a
right list gives exactly the real drops. That imagined things come afterward, and that each button
plays the right one of the two, is only tested.

**A slow replay has the same things, in the same order.** It's proved that slowing a handful or a
version triples each landing's delay after the real first one, and changes nothing else, and that the
usual pace changes nothing at all. It's also proved that whatever is dealt lands from 700 to 2380 ms.
These are only tested: that the button and the passerby outlast the longest slow replay which that
allows, which buttons and keys the switch applies to, that a replay is played whole, that the picture
keeps up, and that marks and saves are the same either way.

**A round is played in turn.** It's proved that adding or taking back changes just that one thing in
the list, and nothing once the player has looked. Each handful is marked once, against what really
fell, none can be skipped, and the score is the number of lists that were spot on. Saving a score
keeps the better one for that street, and touches nothing else. That each key and button takes the
right step, and that a score goes to the street that was played, is only tested.

**A handful stays off the screen until the player looks down.** It's proved that until then a round
gives out no drops to draw, and at each pace the same length of time for any handful, which is how long
a passerby takes. The compiler checks that only the function which feeds the speaker can get a clip's
drops to play, and that no view can look down on a copy of the round. No claim says what a view
draws, so it's only tested that the words on the page, the number of things drawn and the passerby's
pace don't depend on what fell, and that the case is emptied for each new handful.

**A handful is saved just once.** Looking down gives a value that can't be copied or dropped, and the
compiler checks that it goes to the one function that saves handfuls. It's proved that the round then
can't mark that handful again, and that recording it keeps the last 30. That the saving function
writes it once is only tested, by reading the storage back after generated steps, and after the
browser's audio has failed.

**A set's handfuls are played once, whole, in order and unseen.** It's proved that a set is dealt its
street's number and kinds of things. Until the answer, it gives out each handful once and in order,
none while it's paused, and no drops to draw. It takes an answer only after the last passerby, and
only once. These are only tested: the six seconds, that each handful reaches the speaker and rings
out before the next, that nothing else sounds, that leaving ends the set, and that the screen is the
same whatever fell.

**A set's takings are the exact sum of the coins dropped.** That's proved, as is that the things given
to the case are just those that fell, and that each row has its own drops, pips and takings so far.
It's proved that an answer is accepted just when, once trimmed, it's digits that come to 9999 or
less. The verdict, the reasons for a refusal, the legend, the figures on the screen and where things
lie in the case are only tested.

**A set is saved once at most, and never changes what the player practices.** It's proved that a set
is handed out to be saved just once, and not if a silence was noted. Recording it keeps the last ten
and each street's longest that was spot on, and touches nothing else. The compiler checks that it
goes to the one function that saves sets. Writing it once, noticing a silence and opening a save from
before sets are only tested. test/sets.mjs plays sets in real time, and halts Chromium's audio.

**Saving one thing doesn't lose another.** The progress can be edited only by hearing a kind,
recording a handful, a score or a set, and forgetting the mix-ups. It's proved that each leaves the
rest alone, and that the last is done only after the player says yes. That the page never saves a
blank record in place of the whole is only tested.

The proofs about the page's state and handlers rest on Stet's experimental model of a page. Those
about a result cover only the calls that return.

Nobody has listened to the page. Its sound was checked by measurement, so how pleasant the coins are
and how hard the streets are haven't been judged by ear.

## What was decided where the brief is silent

- A list is "spot on" if it has just what fell, junk included, in any order. It holds up to eight
  things, and a handful can be replayed as often as you like.
- With several mistakes in one list, the page can't know which name was meant for which coin. It lines
  the list up with what fell, and pairs those that are nearest. So a miss and an unrelated extra in one
  list count as a mix-up, though either one alone doesn't.
- A review says each mistake once, with its count. Once the player's version, "Compare" or "Hear it
  alone" has played there, the case goes back to what fell.
- Three of a round's five handfuls are drills, and only for pairs that turn up in that street.
- Coins of one kind ring in step. So a second Moon joins the shimmer of the first, wherever that has
  got to, though its landing still stands out from its bounces.
- Only the last 30 handfuls count, so a pair leaves practice once it has been learned.
- A street opens once each of its kinds has been heard alone, and closes if the save is cleared.
- If the browser can't make sound, the page says so and can still be played.
- What has been heard, those handfuls and the best scores are saved in the browser. A reload ends a
  round that's under way, but the handfuls that were already marked still count.
- A slow "Hear it again" is always lit for 10.5 seconds, where an ordinary one has four, and its
  passerby takes as long. Ending with its own last ring would give away a Sol.
- A review's two voiceprints are spaced out only while a slow replay plays. "Hear it alone" is never
  slowed. The switch has no letter key, and takes Space or Enter.
- The table of pairs shows the worst five, with a button for the rest.
- A pause during a set's last passerby doesn't hold the question. Showing a hidden tab again doesn't
  end a pause.
- Once the player has looked down, a set waits while they visit another screen. Its things are laid
  in rows, and drawn smaller if there are over a dozen, so that none is hidden. While a row plays, the
  case shows that handful alone. A set has no voiceprints and no letter keys, so Tab and Enter work it.

## The code

| In site/src/ | |
|-|-|
| rules/ | The coins, their tones and rattles, marking, dealing, rounds, sets (performance.stet), clips and their pace, with most of the claims |
| app.stet | The page's frame, and the claims about what any view or handler may do |
| sound/ | The synthesizer, the guitar, and the port to the browser's audio, which page tests fake |
| state/ | What's playing, the round or set, the saved progress, and the port that deals handfuls |
| views/ | The screens and the drawings, each beside its styles and tests |

It uses Stet's look, data_table, tabs, dialog, shortcuts and icons. Toasts and tooltips were left out,
since every message belongs in the panel, and each hint has to work on a touch screen.

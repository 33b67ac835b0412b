# Count the Busker's Coins

Learn the ring of six invented coins, then total a handful by ear as they bounce into an open case.
The page synthesizes all of its sound, and has no recordings. Headphones help.

1. **Learn.** Drop each coin, the button and the washer alone, gently or hard, and see its voiceprint.
2. **Count.** Pick one of four streets, each harder than the last. Five passersby toss handfuls
   while your eyes are up. List what fell, look down, and hear your version after the real one.
   Or play a set, and name the takings of a whole song.
3. **Mix-ups.** Two tables show what you took for what, and your next round drills those pairs.

Each thing's first letter is its key, and `?` lists the other keys. For more of a challenge, switch
the guitar on.

    stet run --watch      # serves it at http://127.0.0.1:8080
    stet test --scripts   # runs the tests, some of them in Chromium
    stet prove            # proves the claims
    stet release          # writes the site to site/dist

It's written in Stet, whose pages are experimental. It has been tried only in Chromium.

## Sets

Any street that's open for a round also offers a set, where you total a whole song by ear. From its
first passerby through its look down, a silent legend gives each kind's picture, name and worth.

- **Listening.** 3, 6 or 10 passersby come six seconds apart, each with an ordinary handful and never
  a drill. Each handful is played once, whole and in order. Nothing on the screen gives it away, and
  only the guitar can be sounded over it. "Pause", or hiding the tab, holds the next passerby until
  "Carry on". Before the look down, "Pack up", a reload or another screen ends the set unsaved.
- **Answering.** Type the takings in digits, from 0 to 9999. Anything else is refused with a reason,
  and an accepted answer is final.
- **Looking down.** Everything that fell lies in the case, under its exact total. Each passerby has a
  row with the takings so far, and a button to hear that handful again.
- **Keeping.** The last ten sets are listed under the streets, and each street shows its longest set
  that was spot on. A set is saved once at most, and not at all if a handful couldn't be sounded. It
  never changes what you practice, and "Forget my mix-ups" leaves it alone.
- **Halts.** A browser may halt its sound, as a phone does for a call. If that still holds when the
  passerby's time is up, it costs the set just when their handful hadn't rung out. No handful rings out
  within 1.4 seconds, so you're warned of a halt that early as the passerby goes. For a later one the
  warning would hint at what fell, so it waits for the look down.

## Slow replays

The "Slow replays" switch is offered wherever a handful can be replayed. It starts off, and stays as
set until a reload. Switching it plays nothing, and leaves what's playing alone.

- **What's slowed.** "Hear it again", "What fell", "Your version", their keys, and the rows of a
  finished set. A first toss keeps its pace, as do "Compare" and what plays by itself on looking down.
- **How.** Every landing comes three times as long after the real handful's first landing, even if
  the player missed that one. Each thing keeps its force and place, and rings and rattles as usual.
- **The picture.** The case, its total and the playhead follow the slower landings. The button stays
  lit, and any passerby stays in sight, until the last thing has rung out.

## On a phone

In a window that's at most 544 pixels wide or tall, the case and its total stay in view while the page
scrolls. Upright, the controls pass under the case, and Tab stops them below it. Sideways, they're
beside it. Either way the voiceprints and the legend come after the controls. Every table fits from 320
pixels up, where a pair's name may take two lines. All of this is only tested.

## Limits

- **A list's order doesn't count, so its pairing is a guess.** The page can drill a pair that was
  never confused. Pip, Tern, Sol listed as Tern, Sol, Sol counts as a Pip taken for a Sol, though the
  player may have missed the Pip and counted a bounce. Pip, Tern listed as Tern, Pip is spot on,
  though both names may be swapped.
- **A hard bounce can peak above a gentle landing.** With the ring under it, a hard drop's first
  bounce does so for the Clover (117%), the Tern and the Anchor (112%) and the Pip (104%). What it
  adds is 3 dB softer than that landing for the Clover, and 1.5 dB for junk.
- **An unfinished round isn't kept.** A reload or "Pack up" ends it without asking, and loses the
  half-made list and the round's score so far.
- **A save that can't be read starts the player afresh,** without a word. The old text stays in the
  browser's storage, under "progress.unread".
- **The page can't notice every silence.** A set goes unkept if an audio call fails, or for a halt as
  Sets says. It's kept after a halt that ends before the passerby's time is up, on a muted device, or
  if the browser never lets the sound start.
- **On a very slow device, the picture may run a little ahead of the sound.**

## The rules, and how they're checked

The proofs cover the game's rules, and stop short of the browser. So for every rule below, these are
only tested: what the screen shows, that each button and key takes the right step, what reaches the
speaker, and that the right thing is written to the browser's storage, just once. A proof about a
result covers only the calls that return, and one about the page's state rests on Stet's experimental
model of a page.

### Totals and sound

**The total is the exact sum of the coins dropped.** It's proved that a total is the number of each
coin times its value, that junk adds nothing, and that the running total counts just what has landed.

**A bounce never counts as another coin.** A handful has one entry for each thing, and its bounces
are worked out from that only to be played and drawn. It's proved that every bounce comes after its
landing, and is struck more weakly than the gentlest landing of any coin. How it sounds is only tested:

- It's softer than its own landing, even while another of its kind rings.
- What it adds to the ring under it is softer than the gentlest landing of its own kind, and under 80%
  of the gentlest landing of any coin alone. That's by the root mean square of its first 30 ms, for
  every bounce at every force, and for the hardest drop after another of its kind.
- In a drop alone, what it adds also has a lower peak than its kind's gentlest landing. Together with
  the ring it can peak higher, as Limits says. Peaks aren't compared where drops overlap.

**Each kind keeps its tones however hard it lands.** It's proved that, at every force, the synthesizer
is given the kind's own pitches and ring times, with every tone in the same balance at every strike.
It's also proved that any two kinds' lowest tones are at least 18% apart. The sound that it makes from
them is only tested, by measuring its spectrum at several forces.

**A coin keeps its tones while others of its kind ring.** This is only tested, by measuring up to eight
of a kind, at generated gaps, forces and places. Just after a coin lands, each of its tones is at least
80% as strong as when it's dropped alone, and no weaker than if it hadn't landed. The Moon's two close
tones are judged together, and close tones of different kinds may beat. A loud handful is then turned
down as a whole, so that it doesn't clip.

**The browser plays what was synthesized.** This is only tested. test/speaker.mjs records the built
page from Chromium's audio engine, and checks each kind's pitches and timing, the left and right
channels, the level, that only the guitar loops, and that the last sound is faded and stopped. It
also makes each audio call fail in turn, to see that the round goes on and the player is told of any
silence. It renders offline, so it doesn't cover a sound card or a browser's rules about autoplay.

Nobody has listened to the page, so how pleasant the coins are and how hard the streets are haven't
been judged by ear.

### Rounds and practice

**Practice favors the pairs that the player has actually confused.** A *mix-up* is one kind marked as
taken for another, and a *drill* is a handful that's built on such a pair. These are proved:

- Marking accounts for everything that fell and everything that was listed, and never marks a right
  list wrong. It finds a mix-up only if the list had too few of one kind and too many of the other. A
  list that has both a miss and an extra always gets one.
- The history counts each thing in the saved handfuls once, and has a mix-up only if one of their
  lists shows it. Pairs are ranked worst first.
- A round drills no pair that isn't in the history that it's dealt from. If that has any pair of the
  street's kinds, then three of the five handfuls are drills, and one is for the worst such pair.
- A drill has at least three of its pair, with some of each and more of one than of the other. So a
  list that has their names the wrong way round is never spot on.
- Dealing a round never crashes. Each handful has the street's number and kinds of things, which land
  over a tenth of a second apart.

**That a mix-up leads to a drill is only tested,** since no proof says that each one reaches the
history, or that the next round is dealt from that history. It's also only tested that the other
drills are shared out in proportion to the mix-ups, and that marking keeps a list's order unless
another pairing has fewer mistakes. Nothing shows that the player's ear really confused a pair, which
is the first limit above.

**The player's version differs only by their mistakes.** It's proved that it has just the things that
they listed, that each lands when, where and as hard as the real thing that it was paired with, and
that a right list gives exactly the real handful. That any extras come afterward is only tested.

**A street opens only once each of its kinds has landed alone.** It's proved that a street asks for
just those of its kinds that aren't saved as heard, and that hearing one adds it and loses no other.
That it's saved just when its drop lands, and that a closed street can't be started, are only tested.

**A round is played in turn.** It's proved that adding or taking back changes just that one thing in
the list, and nothing once the player has looked. It's also proved that each handful is marked once,
against what really fell, that none can be skipped, and that the score is the number of lists that
were spot on.

**A handful stays off the screen until the player looks down.** It's proved that until then a round
gives the screen nothing to draw in the case, and that a passerby's time doesn't depend on what fell.
The compiler checks that the screen can't get at the handful through its sound, or by looking down
early. That nothing else on the page gives it away is only tested.

**A slow replay has the same things, in the same order.** It's proved that slowing triples each
landing's delay after the real first one and changes nothing else, and that the usual pace changes
nothing at all. It's also proved that whatever is dealt lands from 700 to 2380 ms. These are only
tested: that a set's row is slowed in the same way, that a replay is played whole, that its button and
passerby outlast it, and that a list is marked and saved the same way at either pace.

### A whole set

**A set's handfuls are played once, whole, in order and unseen.** It's proved that each has the
street's number and kinds of things. It's also proved that, until the answer, a set brings each one on
once and in order, none while it's paused, and gives the screen nothing to draw in the case. These are
only tested: the six seconds, that each handful rings out before the next, that nothing else sounds,
that leaving ends the set, and that nothing on the page gives a handful away.

**A set's takings are the exact sum of the coins dropped.** It's proved that each row has its own
handful and that handful's exact pips. The handfuls are then gathered into one heap, and it's proved
that the takings are that heap's exact sum, and agree with the case and the last row. That the heap
has all of every handful is only tested, as are the takings so far and the verdict.

**An answer is final.** It's proved that an answer is taken only after the last passerby, and only
once. It's also proved that it's accepted just when it's digits that come to 9999 or less, ignoring
spaces around it.

### Saving

**A handful is saved just once.** It's proved that looking down hands it over for saving only once,
and that saving keeps the last 30. The compiler checks that it can't be copied or lost on the way.

**A set is saved once at most, and never changes what the player practices.** It's proved that it's
handed over for saving only once. It too can't be copied or lost on the way. It's proved that saving
keeps the last ten, and each street's longest that was spot on. Opening a save from before sets is only
tested.

**A set that was played whole is kept.** It's proved that an answered set is handed over for saving
unless the page noticed a failed audio call, or a halt before that handful had rung out. It's also
proved that by the look down the player is warned of just those sets, and that until then the warning
doesn't depend on what fell, so long as each handful rings for 1.4 seconds. These are only tested: that
each does, that it's silent by the time that's worked out for it, and noticing a failure or a halt.
test/sets.mjs plays sets in real time, and halts Chromium's audio.

**Saving one thing doesn't lose another.** The save changes only when a kind is heard, when a handful,
a score or a set is recorded, and when the mix-ups are forgotten. It's proved that each of these leaves
the rest alone, that a street keeps its better score, and that forgetting needs the player's yes. That
the page never writes a blank save over the whole is only tested.

## What was decided where the brief is silent

- A list is "spot on" if it has just what fell, junk included, in any order. It holds up to eight
  things, and a handful can be replayed as often as you like.
- With several mistakes in one list, the page can't know which name was meant for which coin. It lines
  the list up with what fell, and pairs those that are nearest. So a miss and an unrelated extra in one
  list count as a mix-up, though either one alone doesn't.
- A review says each mistake once, with its count. Once the player's version, "Compare" or "Hear it
  alone" has played there, the case goes back to what fell.
- The player's version waits for a hidden tab, and plays when it's shown again.
- Three of a round's five handfuls are drills, and only for pairs that turn up in that street.
- Coins of one kind ring in step. So a second Moon joins the shimmer of the first, wherever that has
  got to, though its landing still stands out from its bounces.
- Only the last 30 handfuls count, so a pair leaves practice once it has been learned.
- A street opens once each of its kinds has been heard alone, and closes if the save is cleared.
- A kind is heard once a drop of it alone has landed, 0.26 seconds after it's pressed, even in a hidden
  tab. One that's stopped before then counts for nothing, and it needn't ring out.
- If the browser can't make sound, the page says so and can still be played. A silent landing counts.
- What has been heard, those handfuls and the best scores are saved in the browser. A reload ends a
  round that's under way, but the handfuls that were already marked still count.
- A slow "Hear it again" is always lit for 10.5 seconds, where an ordinary one has four, and its
  passerby takes as long. Ending with its own last ring would give away a Sol.
- A review's two voiceprints are spaced out only while a slow replay plays. "Hear it alone" is never
  slowed. The switch has no letter key, and takes Space or Enter.
- The table of pairs shows the worst five, with a button for the rest.
- A pause during a set's last passerby doesn't hold the question. Showing a hidden tab again doesn't
  end a pause.
- Once the player has looked down, a set waits on Count with its legend. Learn and Mix-ups look and
  work the same whatever is waiting there.
- A finished set's things are laid in rows, and drawn smaller if there are over a dozen, so that none
  is hidden. While a row plays, the case shows that handful alone. A set has no voiceprints and no
  letter keys, so Tab and Enter work it.

## The code

| In site/src/ | |
|-|-|
| rules/ | The coins, their tones and rattles, marking, dealing, rounds, sets (performance.stet), clips and their pace, with most of the claims |
| app.stet | The page's frame, and the claims about what any view or handler may do |
| sound/ | The synthesizer, the guitar, and the port to the browser's audio, which page tests fake |
| state/ | What's playing, the round or set, the saved progress, and the port that deals handfuls |
| views/ | The screens and the drawings, each beside its styles and tests |

It uses Stet's look, data_table, tabs, dialog, shortcuts and icons. Toasts and tooltips were left out,
since every message belongs in the panel, and each hint has to work on a touch screen.

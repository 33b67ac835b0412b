# Count the Busker's Coins

A good busker knows the takings without looking down. This page teaches you the ring of six invented
coins, a button and a washer, and then has you total handfuls by ear as they bounce into an open
case. It notes which ones you confuse, and has you practice those. It synthesizes all of its sound.

## Play a first round

Run this in the project's folder, and open http://127.0.0.1:8080. Headphones help.

    stet run

1. Click "Count by ear →". Quiet Lane is chosen, and the page says "First hear 4 more, below."
2. Type P, T, S and B, a second or two apart. You hear the Pip, the Tern and the Sol, which are
   worth 1, 5 and 50 pips, and then the worthless Button.
3. Click "Start busking". A passerby tosses two or three things while your eyes are up, and the page
   asks "What fell?" Type R to hear them again.
4. Type the first letter of each thing that you heard. For a Pip and a Sol, type P and S, and the
   page says "You make it 51 pips".
5. Type D to look down. The handful falls again where you can see it. The page says "Spot on!" if
   you were right, and otherwise names your mistakes and plays your version after the real one.

N brings the next passerby, and `?` lists the other keys. For more of a challenge, switch the guitar
on.

## What's proved, and what's only tested

In short, it's proved that a total is the exact sum of the coins dropped, that the synthesizer is
given each kind's own tones at any force, and that a round drills only pairs that are in your
history.

**A rule below is proved only where it says so, and the rest are only tested.** The proofs stop
short of the browser. So for every rule, it's only tested what the screen shows, that each button
and key takes the right step, what reaches the speaker, and that the right thing is written to the
browser's storage, just once. A proof about a result covers only the calls that return, and one
about the page's state rests on Stet's experimental model of a page.

The page has been tried only in Chromium. Nobody has listened to it, so how pleasant the coins are
and how hard the streets are haven't been judged by ear.

## Hearing a kind

On the Learn screen you can drop each kind alone, gently or hard, and see its voiceprint. A kind
counts as heard once a drop of it alone has landed, 0.26 seconds after it's pressed, even in a
hidden tab or in silence. It needn't ring out, but a drop that's stopped before it lands counts for
nothing.

The Count screen has four streets, each harder than the last. A street opens once each of its kinds
has been heard, and closes if the save is cleared. It's proved that a street asks for just those of
its kinds that aren't saved as heard, and that hearing one adds it and loses no other.

## Rounds

A round has five handfuls, and you can replay each as often as you like. Your list holds up to eight
things, and is "spot on" if it has just what fell, junk included, in any order. A reload or "Pack
up" ends a round without asking. That loses the half-made list and the score so far, but the
handfuls that were already marked still count.

**A round is played in turn.** It's proved that adding or taking back changes just that one thing in
the list, and nothing once you've looked. It's also proved that each handful is marked once, against
what really fell, that none can be skipped, and that the score is the number of lists that were spot
on.

**A handful stays off the screen until you look down.** It's proved that until then a round gives
the screen nothing to draw in the case, and that a passerby's time doesn't depend on what fell. The
compiler checks that the screen can't get at the handful through its sound, or by looking down
early. That nothing else on the page gives it away is only tested.

**Your version differs only by your mistakes.** It's proved that it has just the things that you
listed, that each lands when, where and as hard as the real thing that it was paired with, and that
a right list gives exactly the real handful. Any extras come afterward. Your version waits for a
hidden tab, and plays when that's shown again.

A review says each mistake once, with its count. Once your version, "Compare" or "Hear it alone" has
played there, the case goes back to what fell.

## Mix-ups and practice

A *mix-up* is one kind marked as taken for another, and a *drill* is a handful that's built on such
a pair. Your *history* is your last 30 handfuls, so a pair leaves practice once you've learned it.
The Mix-ups screen has two tables of what you took for what. The table of pairs shows the worst
five, with a button for the rest.

These rules are proved:

- Marking accounts for everything that fell and everything that was listed, and never marks a right
  list wrong. It finds a mix-up only if the list had too few of one kind and too many of the other.
  A list that has both a miss and an extra always gets one, though either alone doesn't.
- The history counts each thing in its handfuls once, and has a mix-up only if one of their lists
  shows it. Pairs are ranked worst first.
- A round drills only pairs of its street's kinds that are in the history that it's dealt from. If
  there are any, then three of its five handfuls are drills, and one is for the worst such pair.
- A drill has at least three of its pair, with some of each and more of one than of the other. So a
  list that has their names the wrong way round is never spot on.
- Dealing a round never crashes. Every handful, in a round or a set, has the street's number and
  kinds of things. They land from 700 to 2380 ms in, over a tenth of a second apart.

**That a mix-up leads to a drill is only tested,** since no proof says that each one reaches the
history, or that the next round is dealt from that history. The other two drills are shared out in
proportion to the mix-ups.

**The page can drill a pair that you never confused.** It can't know which name you meant for which
coin, so it lines your list up with what fell, and pairs those that are nearest. It keeps the list's
order unless another pairing has fewer mistakes. Pip, Tern, Sol listed as Tern, Sol, Sol counts as a
Pip taken for a Sol, though you may have missed the Pip and counted a bounce. Pip, Tern listed as
Tern, Pip is spot on, though you may have both names swapped.

## Sets

Any open street also offers a set, where you total a whole song by ear. From its first passerby
through its look down, a silent legend gives each kind's picture, name and worth. A set has no
voiceprints and no letter keys, so Tab and Enter work it.

**You listen to 3, 6 or 10 passersby, six seconds apart.** None tosses a drill. Each handful rings
out before the next, only the guitar can be sounded over it, and nothing on the page gives it away.
It's proved that, until the answer, a set brings each handful on once, whole and in order, brings
none while it's paused, and gives the screen nothing to draw in the case.

"Pause", or hiding the tab, holds the next passerby until "Carry on", even if the tab is shown
again. A pause during the last passerby doesn't hold the question. Before the look down, "Pack up",
a reload or another screen ends the set unsaved. After it, the set waits on Count. Learn and Mix-ups
look and work the same whatever is waiting there.

**Then you type the takings.** It's proved that an answer is taken only after the last passerby, and
only once. It's also proved that it's accepted just when it's digits that come to 9999 or less,
ignoring spaces around it. Anything else is refused with a reason.

**When you look down, everything that fell lies in the case.** The things are laid in rows, and
drawn smaller if there are over a dozen, so that none is hidden. Each passerby has a row with the
takings so far, and a button to hear that handful again, during which the case shows it alone. It's
proved that each row has its own handful and that handful's exact pips. The handfuls are then
gathered into one heap, and it's proved that the takings are that heap's exact sum, and agree with
the case and the last row. That the heap has all of every handful is only tested, as are the takings
so far and the verdict.

### When the sound fails

If the browser can't make sound, the page says so and can still be played. But a set isn't kept if a
handful's audio call fails, or if the browser halts its sound, as a phone does for a call, before
that handful has rung out. The page looks for a halt when each passerby's time is up. No handful
rings out within 1.4 seconds, so you're warned of an earlier halt as the passerby goes. For a later
one the warning would hint at what fell, so it waits for the look down.

It's proved that an answered set is handed over for saving unless the page noticed such a failure or
halt. It's also proved that by the look down you're warned of just those sets, and that until then
the warning doesn't depend on what fell, so long as each handful rings for 1.4 seconds. It's only
tested that each does, that it's silent by the time that's worked out for it, and that a failure or
a halt is noticed. test/sets.mjs plays sets in real time, and halts Chromium's audio.

**The page can't notice every silence.** A set is kept after a halt that ends before the passerby's
time is up, on a muted device, or if the browser never lets the sound start.

## Slow replays

The "Slow replays" switch is offered wherever a handful can be replayed, and takes Space or Enter
but no letter. It starts off, and stays as set until a reload. Switching it plays nothing, and
leaves what's playing alone. It has no effect on how a list is marked or saved.

It slows "Hear it again", "What fell", "Your version", their keys, and the rows of a finished set. A
first toss keeps its pace, as do "Compare", "Hear it alone" and what plays by itself on looking
down.

It's proved that slowing triples each landing's delay after the real handful's first landing, even
if you missed that one, and changes nothing else. So each thing keeps its force and place, and rings
and rattles as usual. It's also proved that the usual pace changes nothing at all. That a set's row
is slowed in the same way is only tested.

A slow replay is played whole, and the case, its total and the playhead follow the slower landings.
A review's two voiceprints are spaced out only while it plays. Its button stays lit, and any
passerby stays in sight, until the last thing has rung out. A slow "Hear it again" always takes 10.5
seconds, where an ordinary one takes four, since ending with its own last ring would give away a
Sol.

## Totals and sound

**The total is the exact sum of the coins dropped.** It's proved that a total is the number of each
coin times its value, that junk adds nothing, and that the running total counts just what has
landed.

**A bounce never counts as another coin.** A handful has one entry for each thing, and its bounces
are worked out from that only to be played and drawn. It's proved that every bounce comes after its
landing, and is struck more weakly than the gentlest landing of any coin. How it sounds is only
tested:

- It's softer than its own landing, even while another of its kind rings.
- What it adds to the ring under it is softer than the gentlest landing of its own kind, and under
  80% of the gentlest landing of any coin alone. That's by the root mean square of its first 30 ms,
  for every bounce at every force, and for the hardest drop after another of its kind.
- In a drop alone, what it adds also has a lower peak than its kind's gentlest landing. Peaks aren't
  compared where drops overlap.

Together with the ring under it, though, a hard drop's first bounce peaks above a gentle landing for
the Clover (117%), the Tern and the Anchor (112%) and the Pip (104%). What it adds is 3 dB softer
than that landing for the Clover, and 1.5 dB for junk.

**Each kind keeps its tones however hard it lands.** It's proved that, at every force, the
synthesizer is given the kind's own pitches and ring times, with every tone in the same balance at
every strike. It's also proved that any two kinds' lowest tones are at least 18% apart. The sound
that it makes from them is only tested, by measuring its spectrum at several forces.

**Coins of one kind ring in step.** So a second Moon joins the shimmer of the first, wherever that
has got to. Just after a coin lands, each of its tones is at least 80% as strong as when it's
dropped alone, and no weaker than if it hadn't landed. That's tested on up to eight of a kind, at
generated gaps, forces and places. The Moon's two close tones are judged together, and close tones
of different kinds may beat. A loud handful is then turned down as a whole, so that it doesn't clip.

**The browser plays what was synthesized.** test/speaker.mjs records the built page from Chromium's
audio engine, and checks each kind's pitches and timing, the left and right channels, the level,
that only the guitar loops, and that the last sound is faded and stopped. It also makes each audio
call fail in turn, to see that the round goes on and you're told of any silence. It renders offline,
so it doesn't cover a sound card or a browser's rules about autoplay. On a very slow device, the
picture may run a little ahead of the sound.

## Saving

The browser saves the kinds that you've heard, your history, your best scores and your sets. The
last ten sets are listed under the streets, and each street shows its longest set that was spot on.
A save from before there were sets still opens. One that can't be read starts you afresh without a
word, and its text stays in the browser's storage, under "progress.unread".

**A handful is saved just once, and a set once at most.** It's proved that each is handed over for
saving only once, and the compiler checks that it can't be copied or lost on the way. It's also
proved that saving keeps just the latest handfuls and sets, and each street's best set.

**Saving one thing doesn't lose another.** The save changes only when a kind is heard, when a
handful, a score or a set is recorded, and when the mix-ups are forgotten. It's proved that each of
these leaves the rest alone, so a set never changes what you practice, and "Forget my mix-ups" keeps
your sets. It's also proved that a street keeps its better score, and that forgetting needs your
yes. That the page never writes a blank save over the whole is only tested.

## On a phone

In a window that's at most 544 pixels wide or tall, the case and its total stay in view while the
page scrolls. Upright, the controls pass under the case, and Tab stops them below it. Sideways,
they're beside it. Either way the voiceprints and the legend come after the controls. Every table
fits from 320 pixels up, where a pair's name may take two lines.

## Working on the code

The page is written in Stet, whose pages are experimental.

    stet run --watch      # serves it, and follows your edits
    stet test --scripts   # runs the tests, some of them in Chromium
    stet prove            # proves the claims
    stet release          # writes the site to site/dist

| In site/ | What it has |
|-|-|
| src/rules/ | The game's rules are here, with most of the claims. Read timing.stet before you retune a street or a ring. |
| src/state/ | game.stet says what's under way and what's on show. The rest play clips, save progress and deal handfuls. |
| src/sound/ | This has the synthesizer, the guitar, and the port to the browser's audio, which page tests fake. |
| src/views/ | These are the screens and the drawings, each beside its styles and tests. |
| src/app.stet | This is the page's frame, with the claims about what any view or handler may do. |
| src/helpers.tests | These are the fakes and steps that the page tests share. |
| layouts.css | This places the page's parts in a window of each size. |

It uses Stet's look, data_table, tabs, dialog, shortcuts and icons. Toasts and tooltips were left
out, since every message belongs in the panel, and each hint has to work on a touch screen.

# Count the Busker's Coins

Learn the ring of six invented coins, then total a handful by ear as they bounce into an open case.
The page synthesizes all of its sound, and has no recordings. Headphones help.

1. **Learn.** Drop each coin, the button and the washer alone, gently or hard, and see its voiceprint.
2. **Count.** Pick one of four streets, each harder than the last. Five passersby toss handfuls
   while your eyes are up. List what fell, look down, and hear your version after the real one.
3. **Mix-ups.** Two tables show what you took for what, and your next round drills those pairs.

Each thing's first letter is its key, and `?` lists the other keys. For more of a challenge, switch
the guitar on.

    stet run --watch    # serves it at http://127.0.0.1:8080
    stet test           # runs the tests, some of them in Chromium
    stet prove          # proves the claims
    stet release        # writes the site to site/dist

It's written in Stet, whose pages are experimental. It has been tried only in Chromium.

## The rules, and how they're checked

**The total is the exact sum of the coins dropped.** It's proved that a total is the number of each
coin times its value, that junk adds nothing, and that the running total has just the drops that
have landed. That the screens show the right totals is only tested.

**A bounce never counts as another coin.** A handful has one entry for each thing, and its bounces
are worked out from that only to be played and drawn. It's proved that every bounce comes after its
landing, and is struck more weakly than the gentlest landing of any coin. That it also sounds softer
than its own landing, even on top of its own kind, and leaves the total on the screen alone, is only
tested.

**Each kind keeps its tones however hard it lands.** It's proved that the score which the synthesizer
plays has the kind's own pitches and ring times at every force, with every tone sounded in the same
balance at every strike. It's also proved that any two kinds' lowest tones are at least 18% apart.
Turning that score into samples is only tested, by measuring their spectrum at several forces.
No test hears what the browser then plays, though its pitches were measured once in Chromium.

**It also keeps them on top of its own kind.** Just after a coin lands, each of its tones is at least
80% as strong as when that drop is played alone, and no weaker than if it hadn't landed. The Moon's
two close tones are judged together, over a whole beat, and close tones of different kinds may beat.
A loud handful is then turned down as a whole, so that none clips. All of this is only tested, by
measuring the samples of up to eight of a kind, at generated gaps, forces and places.

**Practice favors the pairs that the player has actually confused.** These are proved:

- Marking accounts for everything that fell and everything that was listed. It records one kind as
  taken for another only if the list had too few of the first and too many of the second.
- A round drills no pair that the marks don't show to be confused. If they show any pair of the
  street's kinds, then most of the round's handfuls are drills, and one is for a pair that's confused
  the most.
- A drill has at least three of its pair, with some of each and more of one than of the other. So a
  list that has their names the wrong way round is never spot on.

It's only tested that marking pairs each wrong name with the nearest coin that's left, that the other
drills are shared out in proportion to the mix-ups, that the saved handfuls reach the next round, and
that the tables show the right numbers.

It's also proved that the player's version has just the things that they listed, and that a round
marks each handful once, against what really fell. That nothing on the screen shows a handful before
the player looks down is only tested.

Nobody has listened to the page. Its sound was checked by measurement, so how pleasant the coins are
and how hard the streets are haven't been judged by ear.

## What was decided where the brief is silent

- A list is "spot on" if it has just what fell, junk included, in any order. It holds up to eight
  things, and a handful can be replayed as often as you like.
- With several mistakes in one list, the page can't know which name was meant for which coin. It pairs
  those that are nearest in order. So a miss and an unrelated extra in one list count as a mix-up,
  though either one alone doesn't.
- Three of a round's five handfuls are drills, and only for pairs that turn up in that street.
- Coins of one kind ring in step. So a second Moon joins the shimmer of the first, wherever that has
  got to, though its landing still stands out from its bounces.
- Only the last 30 handfuls count, so a pair leaves practice once it has been learned.
- A street opens once each of its kinds has been heard alone.
- What has been heard, those handfuls and the best scores are saved in the browser. A reload ends a
  round that's under way, but the handfuls that were already marked still count.

## The code

| In site/src/ | |
|-|-|
| rules/ | The coins, their tones and rattles, marking, dealing and rounds, with all the claims |
| sound/ | The synthesizer, the guitar, and the port to the browser's audio, which page tests fake |
| state/ | What's playing, the round, and the saved progress |
| views/ | The screens and the drawings, each beside its styles and tests |

It uses Stet's look, data_table, tabs, dialog, shortcuts and icons. Toasts and tooltips were left out,
since every message belongs in the panel, and each hint has to work on a touch screen.

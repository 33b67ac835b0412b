// Makes up handfuls, and builds most of a round's on the pairs that the player has confused.
import random { Rng }
import ./drops { Drop, kinds_of }
import ./kinds { Kind, count_of }
import ./marking { Mark }
import ./mixups { Pair, times_confused }
import ./streets { Street }
import ./timing { first_landing_ms, latest_landing_ms, longest_gap_percent, shortest_gap_percent }

pub const handfuls_in_round = 5
pub const drills_in_round = 3

// That's most of the round.
claim 2 * drills_in_round > handfuls_in_round

// `drill` is the pair that the handful was built on.
pub data Handful { drops: List<Drop>, drill: Pair? = none }

// It has the street's number of things, only of the street's kinds, and puts any pair that it
// drills to the test.
pub spec fn suits(handful: Handful, street: Street) -> Bool {
  fits(kinds_of(handful.drops), street, handful.drill)
}

spec fn fits(things: [Kind], street: Street, drill: Pair?) -> Bool {
  street.fewest <= things.size <= street.most
    and (every kind in things { street.kinds().has(kind) })
    and (if drill is some(pair) { puts_to_test(things, pair) } else { true })
}

// There are at least three of the pair, with some of each, and more of one than of the other.
spec fn puts_to_test(things: [Kind], pair: Pair) -> Bool {
  (firsts, seconds) = (count_of(things, pair.first), count_of(things, pair.second))
  pair.is_among(things) and firsts + seconds >= 3 and firsts != seconds
}

// Someone who has the pair's names the wrong way round never has a drill spot on, whatever else
// they list.
pub proof fn swapped_names_never_pass(
  handful: Handful,
  street: Street,
  pair: Pair,
  listed: [Kind],
) {
  require suits(handful, street) and handful.drill == pair
  require count_of(listed, pair.first) == count_of(kinds_of(handful.drops), pair.second)

  claim not marking.is_all_right(kinds_of(handful.drops), listed)
}

// No landing hides under the one before it, since they're over a tenth of a second apart. None is
// early or late.
pub spec fn lands_in_turn(drops: [Drop]) -> Bool {
  (every i in 1..drops.size { drops[i].at_ms > drops[i - 1].at_ms + 100 })
    and every drop in drops { first_landing_ms <= drop.at_ms <= latest_landing_ms }
}

pub fn deal_round(street: Street, marks: [Mark], edit rng: Rng) -> List<Handful> {
  claim result.size == handfuls_in_round
  claim every handful in result { suits(handful, street) and lands_in_turn(handful.drops) }
  claim favors_mixups(result.map(handful => handful.drill), street, marks)
  claim never panics

  drills = choose_drills(street, marks, edit rng)
  var handfuls = List<Handful>()
  for drill in drills {
    things = choose_things(street, drill, edit rng)
    handfuls.push(Handful { drops: toss(things, street, edit rng), drill })
  }

  prove handfuls.map(handful => handful.drill) == drills
  handfuls
}

// A set has no drills, so it's dealt without a look at the player's marks.
pub fn deal_set(street: Street, length: Size, edit rng: Rng) -> List<Handful> {
  claim result.size == length
  claim every handful in result {
    handful.drill is none and suits(handful, street) and lands_in_turn(handful.drops)
  }

  claim never panics

  var handfuls = List<Handful>()
  for _ in 0..length {
    things = choose_things(street, none, edit rng)
    handfuls.push(Handful { drops: toss(things, street, edit rng) })
  }

  handfuls
}

// Nothing is drilled unless the player has confused it. If they have confused any of the street's
// pairs, then the promised number of handfuls are drills, and one drills a pair that's confused at
// least as often.
pub spec fn favors_mixups(drills: [Pair?], street: Street, marks: [Mark]) -> Bool {
  (every drill in drills {
    if drill is some(pair) {
      times_confused(marks, pair) > 0 and pair.is_among(street.kinds())
    } else {
      true
    }
  })
    and every pair: Pair {
      if pair.is_among(street.kinds()) and times_confused(marks, pair) > 0 {
        drills.count(drill => drill is not none) == drills_in_round and any drill in drills {
          drill is some(worst) and times_confused(marks, worst) >= times_confused(marks, pair)
        }
      } else {
        true
      }
    }
}

// The worst pair always has a drill. The others are raffled, with a ticket for each mix-up.
fn choose_drills(street: Street, marks: [Mark], edit rng: Rng) -> List<Pair?> {
  claim result.size == handfuls_in_round
  claim favors_mixups(result, street, marks)

  tickets = mixups.confusions(marks, street.kinds())
  worst = mixups.ranked(tickets).first()
  var drills: List<Pair?> = [worst, rng.choice(tickets), rng.choice(tickets), none, none]
  rng.shuffle(edit drills)
  drills
}

fn choose_things(street: Street, drill: Pair?, edit rng: Rng) -> List<Kind> {
  proved require if drill is some(pair) { pair.is_among(street.kinds()) }
  claim fits(result, street, drill)

  size = rng.between(street.fewest, street.most)
  var things = List<Kind>(), others = street.kinds()
  if drill is some(pair) {
    // With as many of each, someone who swapped the two names would still be marked right. So one
    // of them comes twice, and the other doesn't come again.
    (twice, once) = if rng.chance(0.5) {
      (pair.first, pair.second)
    } else {
      (pair.second, pair.first)
    }

    things = [pair.first, pair.second, twice]
    others.retain(kind => kind != once)
  }

  coins = others.filter(kind => kind.is_coin())
  junk = others.filter(kind => not kind.is_coin())
  prove every kind in others { street.kinds().has(kind) }
  prove every kind in coins { others.has(kind) }
  prove every kind in junk { others.has(kind) }
  prove if drill is some(pair) {
    leans(things, others, pair.first, pair.second) or leans(things, others, pair.second, pair.first)
  }

  if things.size < size and rng.chance(0.35) { things.push(pick(junk, edit rng)) }
  while things.size < size {
    invariant things.size <= street.most
    invariant every kind in things { street.kinds().has(kind) }
    invariant if drill is some(pair) {
      leans(things, others, pair.first, pair.second)
        or leans(things, others, pair.second, pair.first)
    }

    things.push(pick(coins, edit rng))
  }

  rng.shuffle(edit things)
  things
}

// There are more of `twice` than of `once`, and nothing among the others could even that up.
spec fn leans(things: [Kind], others: [Kind], twice: Kind, once: Kind) -> Bool {
  count_of(things, twice) >= 2 and count_of(things, once) == 1 and not others.has(once)
}

fn pick(among: [Kind], edit rng: Rng) -> Kind {
  claim among.has(result)

  rng.choice(among) else panic("every street has coins and junk to fill up with")
}

// Each thing lands in a strip of the case that's its own, so that none hides another.
fn toss(things: [Kind], street: Street, edit rng: Rng) -> List<Drop> {
  proved require things.size <= street.most
  claim kinds_of(result) == things
  claim lands_in_turn(result)

  var strips = List.filled_by(things.size, i => (200 * i + 100) / things.size - 100)
  rng.shuffle(edit strips)

  var tossed = List<Drop>(), at_ms = first_landing_ms
  for i, kind in things {
    force = rng.between(drops.gentlest, drops.hardest)
    tossed.push(Drop { kind, at_ms, force, across: strips[i], depth: rng.between(-100, 0) })
    at_ms += street.gap_ms * rng.between(shortest_gap_percent, longest_gap_percent) / 100
  }

  tossed
}

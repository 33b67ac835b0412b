import ./rattle

fn many_handfuls(street: Street, marks: [Mark]) -> List<Handful> {
  var rng = random.new(7), handfuls = List<Handful>()
  for _ in 0..200 { handfuls.append(deal_round(street, marks, edit rng)) }
  handfuls
}

fn mixup(fell: Kind, listed: Kind) -> Mark { Mark { place: 0, fell, listed } }

test "every kind of the street turns up, and about a third of the handfuls have junk" {
  street = each(Street.all)
  handfuls = many_handfuls(street, []).map(handful => kinds_of(handful.drops))
  expect street.kinds().all(kind => handfuls.any(things => things.has(kind)))
  expect 300 < handfuls.count(things => things.any(kind => not kind.is_coin())) < 400
}

test "landings are over a tenth of a second apart, and most come while something still rattles" {
  street = each(Street.all)
  var overlaps = 0, landings = 0
  for handful in many_handfuls(street, []) {
    for i in 1..handful.drops.size {
      drop = handful.drops[i]
      expect drop.at_ms - handful.drops[i - 1].at_ms > 100
      landings += 1
      if handful.drops[..i].any(earlier => rattle.rest_ms(earlier) > drop.at_ms) { overlaps += 1 }
    }
  }

  expect overlaps * 2 > landings
}

test "a pair that's confused three times as often wins about three times as many raffles" {
  marks = [mixup(:pip, :tern), mixup(:tern, :pip), mixup(:pip, :tern), mixup(:sol, :button)]
  drills = many_handfuls(:lane, marks).filter_map(handful => handful.drill)
  expect drills.size == 200 * drills_in_round

  // There are 400 raffles, and this pair has a quarter of the tickets.
  expect 80 < mixups.times_in(drills, Pair { first: :sol, second: :button }) < 120
}

test "a drill has three of its pair, and comes anywhere in the round" {
  handfuls = many_handfuls(:festival, [mixup(:moon, :anchor)])
  var places = Set<Int>()
  for i, handful in handfuls {
    if handful.drill is none { continue }
    expect handful.drops.count(drop => drop.kind is :moon | :anchor) >= 3
    places.add(i % handfuls_in_round)
  }

  expect places.size == handfuls_in_round
}

test "right answers, misses and pairs from other streets bring no drills" {
  marks = [mixup(:pip, :pip), mixup(:pip, :clover), Mark { place: 0, fell: :sol, listed: none }]
  expect many_handfuls(:lane, marks).all(handful => handful.drill is none)
}

test "someone who swaps the two names of a drill is never marked right" {
  street = each(Street.all)
  for first in street.kinds() {
    for second in street.kinds().filter(kind => Int(first) < Int(kind)) {
      for handful in many_handfuls(street, [mixup(first, second)]) {
        if handful.drill is none { continue }
        fell = kinds_of(handful.drops)
        listed = fell.map(kind => if kind == first {
          second
        } else if kind == second {
          first
        } else {
          kind
        })

        expect not marking.is_all_right(fell, listed)
      }
    }
  }
}

import random
import ./dealing { Handful }
import ./drops { Drop }
import ./kinds { Kind }
import ./pace { Pace }
import ./rattle
import ./streets { Street }
import ./tones

// The last landing of a handful with the fewest things and the shortest gaps.
fn soonest_end_ms(street: Street) -> Int {
  first_landing_ms + (street.fewest - 1) * (street.gap_ms * shortest_gap_percent / 100)
}

// The last landing of one with the most things and the longest gaps.
fn latest_end_ms(street: Street) -> Int {
  first_landing_ms + (street.most - 1) * street.gap_ms * longest_gap_percent / 100
}

// Each kind at each force.
fn every_drop(at_ms: Int) -> List<Drop> {
  Kind.all.flat_map(kind => List.filled_by(drops.hardest - drops.gentlest + 1, i => Drop {
    kind,
    at_ms,
    force: drops.gentlest + i,
  }))
}

// A thousand handfuls from rounds, and a thousand from a set.
fn many_handfuls(street: Street) -> List<Handful> {
  var rng = random.new(7), handfuls = List<Handful>()
  for _ in 0..200 { handfuls.append(dealing.deal_round(street, [], edit rng)) }
  rng = random.new(7)
  handfuls + dealing.deal_set(street, 1000, edit rng)
}

test "the latest landing is that of some street's fullest and slowest handful" {
  expect Street.all.map(latest_end_ms).max() == latest_landing_ms
}

test "nothing that's dealt has rung out while a halt is still warned of at once" {
  street = each(Street.all)
  at_ms = soonest_end_ms(street)
  for handful in many_handfuls(street) { expect handful.drops.any(drop => drop.at_ms >= at_ms) }
  for drop in every_drop(at_ms) { expect tones.silent_ms([drop]) >= shortest_ring_ms }
}

test "everything has come to rest by the time that its passerby has gone" {
  street = each(Street.all)
  dealt = many_handfuls(street).flat_map(handful => handful.drops)
  for drop in dealt + every_drop(latest_end_ms(street)) { expect rattle.rest_ms(drop) < unseen_ms }
}

test "each handful of a set rings out before the next comes" {
  street = each(Street.all)
  for handful in many_handfuls(street) {
    expect tones.silent_ms(handful.drops) < passerby_time.ms()
  }

  expect tones.silent_ms(every_drop(latest_end_ms(street))) < passerby_time.ms()
}

// views/slow.tests watches this one's passerby on a phone.
pub const latest_sol = Drop { kind: :sol, at_ms: latest_landing_ms, force: drops.hardest }

test "nothing that's dealt rings out later than the latest and hardest Sol" {
  expect tones.silent_ms(every_drop(latest_landing_ms)) == tones.silent_ms([latest_sol])
}

test "the longest slow replay rings out before the last tenth of its passerby's time" {
  longest: List<Drop> = [Drop { kind: :pip, at_ms: first_landing_ms }, latest_sol]
  expect tones.silent_ms(Pace.slow.space(longest, longest)) < slow_unseen_ms * 9 / 10
}

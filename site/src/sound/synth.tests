import ../rules/kinds { Kind }
import ../rules/round

// How much of one pitch there is in the samples, by Goertzel's method.
fn level_at(samples: [F32], hertz: Int) -> F64 {
  twice_cos = 2.0 * (tau * F64(hertz) / 44_100.0).cos()
  var a = 0.0, b = 0.0
  for sample in samples { (a, b) = (F64(sample) + twice_cos * a - b, a) }
  (a * a + b * b - twice_cos * a * b).sqrt()
}

fn loudest_between(samples: [F32], from_ms: Int, to_ms: Int) -> F64 {
  peak(samples[samples_in(from_ms)..samples_in(to_ms)].map(it => F64(it)))
}

test "at any force, a kind's loudest pitch is one of its own" {
  set_time_limit(120s)
  kind = each(Kind.all)
  landing = render([Drop { kind, force: each(50, 77, 100) }]).left[..samples_in(60)]
  pitches = List.filled_by(900, i => 100 + 10 * i)
  loudest = pitches.max_by(hertz => level_at(landing, hertz)) else panic("there are pitches")
  expect tones.tones_of(kind).any(tone => (tone.hertz - loudest).abs() <= 10)
}

test "at any force, each tone stands out, and keeps its balance with the lowest" {
  kind = each(Kind.all)
  usual = render([Drop { kind, force: 75 }]).left
  other = render([Drop { kind, force: each(50, 63, 88, 100) }]).left
  lowest = tones.tones_of(kind)[0].hertz
  for tone in tones.tones_of(kind) {
    balance = level_at(other, tone.hertz) / level_at(other, lowest)
    usual_balance = level_at(usual, tone.hertz) / level_at(usual, lowest)
    expect 0.84 < balance / usual_balance < 1.19  // That's a decibel and a half.
    for beside in [tone.hertz * 94 / 100, tone.hertz * 106 / 100] {
      expect level_at(other, tone.hertz) > 2.0 * level_at(other, beside)
    }
  }
}

test "a drop is silent until it lands, loudest as it lands, and ends without a click" {
  drop = Drop { kind: each(Kind.all), at_ms: 200, force: each(50, 100) }
  samples = render([drop]).left
  (bounce, end) = (rattle.strikes(drop)[1].at_ms, tones.silent_ms([drop]))
  expect loudest_between(samples, 0, 200) == 0.0
  expect loudest_between(samples, 200, 220) > 0.1
  expect loudest_between(samples, 200, 220) > 1.25 * loudest_between(samples, bounce, end)
  expect loudest_between(samples, end - 1, end) < 0.001
}

test "a coin sounds from the side that it lands on" {
  sound = render([Drop { kind: :tern, across: -100 }])
  expect level_at(sound.left, 1810) > 2.0 * level_at(sound.right, 1810)
}

test "the loudest list that a player can make doesn't clip" {
  sound = render(List.filled(8, Drop { kind: :sol, force: 100, across: 100 }))
  expect sound.right.all(sample => sample.abs() < 0.86)
}

expect render([]).left == []

// How much of one pitch there is in both ears together, over a stretch of time.
fn strength(sound: Stereo, hertz: Int, from_ms: Int, to_ms: Int) -> F64 {
  end = sound.left.size  // It's silent after that.
  (from, to) = (min(samples_in(from_ms), end), min(samples_in(to_ms), end))
  level_at(sound.left[from..to], hertz).hypot(level_at(sound.right[from..to], hertz))
}

fn just_after(drop: Drop, sound: Stereo, hertz: Int) -> F64 {
  strength(sound, hertz, drop.at_ms + 20, drop.at_ms + 100)
}

// They land a quarter of the way to either side of the middle.
fn two_of(kind: Kind, forces: (Int, Int), gap_ms: Int) -> (Drop, Drop) {
  first = Drop { kind, at_ms: 700, force: forces.0, across: -25 }
  (first, Drop { kind, at_ms: 700 + gap_ms, force: forces.1, across: 25 })
}

test "a second Sol brings all four of its tones" {
  (force, gap_ms) = each((70, 190), (50, 190), (100, 190), (70, 189))
  (first, second) = two_of(:sol, (90, force), gap_ms)
  (both, alone) = (render([first, second]), render([second]))
  for hertz in [587, 1420, 2770, 4980] {
    expect just_after(second, both, hertz) >= 0.8 * just_after(second, alone, hertz)
  }
}

test "a second Moon brings its highest tone" {
  (first, second) = two_of(:moon, (90, 70), 150)
  (both, alone) = (render([first, second]), render([second]))
  expect just_after(second, both, 5430) >= 0.8 * just_after(second, alone, 5430)
}

test "a second Tern doesn't weaken the ring of the first" {
  (first, second) = two_of(:tern, (100, 70), 123)
  (both, first_only) = (render([first, second]), render([first]))
  expect just_after(second, both, 1810) >= just_after(second, first_only, 1810)
}

// A loud handful may be turned down as a whole, so this turns it back up. It goes by a button that
// it drops first, which has died away before anything else lands. It also checks for clipping.
fn at_full_volume(handful: [Drop]) -> Stereo {
  button = Drop { kind: :button }
  expect handful.all(drop => drop.at_ms >= tones.silent_ms([button]))
  sound = render([button] + handful)
  expect sound.left.all(it => it.abs() < 0.86) and sound.right.all(it => it.abs() < 0.86)

  gain = F32(loudest_between(render([button]).left, 0, 20) / loudest_between(sound.left, 0, 20))
  Stereo { left: sound.left.map(it => it * gain), right: sound.right.map(it => it * gain) }
}

// The Moon's two close tones are 7 Hz apart.
const beat_ms = 143

// How strong each of a drop's tones is just after it lands, from the lowest up.
fn tone_strengths(drop: Drop, sound: Stereo) -> List<F64> {
  pitches = tones.tones_of(drop.kind).map(tone => tone.hertz)
  match drop.kind {
    // The two close tones are judged together, over a whole beat.
    :moon => {
      (from_ms, to_ms) = (drop.at_ms + 20, drop.at_ms + 20 + beat_ms)
      shimmer = strength(sound, 1320, from_ms, to_ms).hypot(strength(sound, 1327, from_ms, to_ms))
      [shimmer] + pitches[2..].map(hertz => just_after(drop, sound, hertz))
    }

    // There's next to nothing left of a button after 20 ms.
    :button => pitches.map(hertz => strength(sound, hertz, drop.at_ms, drop.at_ms + 20))
    else => pitches.map(hertz => just_after(drop, sound, hertz))
  }
}

// The longest gaps are in a slow replay of a Quiet Lane handful.
type Gap = Int where 0 <= it <= 2200

data Landing { gap_ms: Gap, force: drops.Force, across: drops.Offset }

type Landings = List<Landing> where 2 <= it.size <= round.longest_list

test "a landing brings each of its tones and weakens none, however many of its kind ring" (
  landings: Landings,
) {
  set_time_limit(120s)
  kind = each(Kind.all)
  var handful = List<Drop>(), at_ms = 700
  for landing in landings {
    at_ms += landing.gap_ms
    handful.push(Drop { kind, at_ms, force: landing.force, across: landing.across })
  }

  last = handful[handful.size - 1]
  heard = tone_strengths(last, at_full_volume(handful))
  alone = tone_strengths(last, at_full_volume([last]))
  without = tone_strengths(last, at_full_volume(handful[..handful.size - 1]))
  for i in 0..heard.size {
    expect heard[i] >= 0.8 * alone[i]
    expect heard[i] >= without[i]
  }
}

test "a Moon on top of another still has both of the tones that make it shimmer" {
  (first, second) = two_of(:moon, (100, 70), 120 + 12 * each(0..12))
  (both, alone) = (render([first, second]), render([second]))
  (from_ms, to_ms) = (second.at_ms + 20, second.at_ms + 20 + beat_ms)
  for hertz in [1320, 1327] {
    expect strength(both, hertz, from_ms, to_ms) >= 0.8 * strength(alone, hertz, from_ms, to_ms)
  }
}

// What the last drop adds to the left ear, from when it lands.
fn added_by(last: Drop, others: [Drop]) -> List<F32> {
  var added = at_full_volume(others + [last]).left
  for i, sample in at_full_volume(others).left { added[i] -= sample }
  added[samples_in(last.at_ms)..samples_in(tones.silent_ms([last]))].list()
}

test "on top of its own kind, a landing is still well above its bounces, anywhere in a beat" {
  set_time_limit(120s)
  (first, second) = two_of(each(Kind.all), (100, each(50, 75, 100)), 120 + 12 * each(0..12))
  added = added_by(second, [first])
  bounce = samples_in(rattle.strikes(second)[1].at_ms - second.at_ms)
  expect loudest_between(added, 0, 20) > 1.25 * peak(added[bounce..].map(it => F64(it)))
}

fn sound_alike(a: [F32], b: [F32]) -> Bool {
  a.size == b.size and List.filled_by(a.size, i => a[i] - b[i]).all(it => it.abs() < 0.0001)
}

test "a drop sounds as it does alone, whenever it lands among other kinds" {
  set_time_limit(120s)
  drop = Drop { kind: each(Kind.all), at_ms: each(890, 1230) }
  others = Kind.all.filter(kind => kind != drop.kind).map(kind => Drop { kind, at_ms: 700 })
  expect sound_alike(added_by(drop, others), added_by(drop, []))

  at_once = render([Drop { ..drop, at_ms: 0 }])
  expect sound_alike(render([drop]).left[samples_in(drop.at_ms)..], at_once.left)
}

// The figures were measured from the Moon that players have learned. The peaks are in thousandths,
// for each quarter of a beat, so they follow its shimmer and the start of its rattle.
test "a Moon alone keeps its tones, balance, shimmer and rattle" {
  (force, strengths, peaks) = each(
    (50, [770, 508, 446, 202], [230, 85, 66, 76, 137, 67, 55, 72, 65, 52, 45, 48]),
    (80, [1163, 762, 670, 297], [344, 136, 106, 122, 176, 139, 95, 104, 109, 74, 67, 75]),
    (100, [1420, 927, 814, 359], [423, 170, 132, 153, 151, 180, 111, 142, 130, 95, 81, 105]),
  )

  sound = render([Drop { kind: :moon, at_ms: 260, force }])
  for i, hertz in [1320, 1327, 3560, 5430] {
    expect strength(sound, hertz, 260, 1260).round() == F64(strengths[i])
  }

  for i, wanted in peaks {
    expect (1000.0 * loudest_between(sound.left, 260 + 36 * i, 296 + 36 * i)).round() == F64(wanted)
  }
}

// A strike's flash and tick have all but gone by this time.
const strike_ms = 30

// A drop's sound as it would be with only its first few strikes.
fn with_strikes(drop: Drop, count: Int, size: Size, head_start_ms: Int) -> List<F64> {
  var samples = List.filled(size, 0.0)
  partials = tones.partials(drop).map(it => Partial { ..it, pulses: it.pulses[..count] })
  add_score(edit samples, partials, rattle.strikes(drop)[..count], samples_in(head_start_ms))
  samples
}

test "with all of its strikes, that's the sound that's played, until it's faded out" {
  drop = Drop { kind: each(Kind.all), force: drops.hardest }
  size = samples_in(rattle.rest_ms(drop) + strike_ms)
  played = render_drop(drop, samples_in(77))
  expect with_strikes(drop, rattle.strikes(drop).size, size, 77) == played[..size]
}

// What one strike adds to the ring that's under it. Number 0 is the landing.
fn added_by_strike(drop: Drop, number: Int, head_start_ms: Int = 0) -> List<F64> {
  from = samples_in(rattle.strikes(drop)[number].at_ms)
  size = from + samples_in(strike_ms)
  struck = with_strikes(drop, number + 1, size, head_start_ms)
  unstruck = with_strikes(drop, number, size, head_start_ms)
  List.filled_by(size - from, i => struck[from + i] - unstruck[from + i])
}

// The ear goes by the energy in a strike, and not by its highest sample.
fn loudness(samples: [F64]) -> F64 { math.dot(samples, samples).sqrt() }

fn gentle_landing(kind: Kind, head_start_ms: Int = 0) -> List<F64> {
  added_by_strike(Drop { kind, force: drops.gentlest }, 0, head_start_ms: head_start_ms)
}

// The softest of the coins, as the player has learned them.
fn softest_landing() -> F64 {
  coins = Kind.all.filter(kind => kind.is_coin())
  var softest = loudness(gentle_landing(coins[0]))
  for coin in coins { softest = min(softest, loudness(gentle_landing(coin))) }
  softest
}

test "at every force, each bounce adds less than a gentle landing of its kind, or of any coin" {
  set_time_limit(120s)
  kind = each(Kind.all)
  (gentle, softest) = (gentle_landing(kind), softest_landing())
  for force in drops.gentlest..=drops.hardest {
    drop = Drop { kind, force }
    for number in 1..rattle.strikes(drop).size {
      bounce = added_by_strike(drop, number)
      expect 0.0 < peak(bounce) < peak(gentle)
      expect loudness(bounce) < loudness(gentle) and loudness(bounce) < 0.8 * softest
    }
  }
}

// A later coin joins its kind's tones at any point of their cycles, and of the Moon's beat.
test "after another of its kind, a hard drop's bounces still add less than a gentle landing" {
  set_time_limit(120s)
  drop = Drop { kind: each(Kind.all), force: drops.hardest }
  softest = softest_landing()
  for head_start_ms in 1..=beat_ms {
    gentle = loudness(gentle_landing(drop.kind, head_start_ms: head_start_ms))
    for number in 1..rattle.strikes(drop).size {
      bounce = loudness(added_by_strike(drop, number, head_start_ms: head_start_ms))
      expect bounce < gentle and bounce < 0.8 * softest
    }
  }
}

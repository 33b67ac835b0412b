import random
import ./drops { Drop, kinds_of }
import ./kinds { Kind }
import ./tones

const fell: List<List<Kind>> = [[:pip, :tern], [:sol, :button, :tern], [:tern, :tern, :pip]]

fn lane_set() -> Performance {
  Performance(:lane, 3, fell.map(things => Handful { drops: things.map(kind => Drop { kind }) }))
}

test "each passerby waits for the last to go, and for a pause to end" {
  var playing = lane_set()
  for things in fell {
    playing.set_paused(true)
    expect playing.bring_next() is none
    playing.set_paused(false)
    clip = playing.bring_next() else panic("a passerby is due")
    expect kinds_of(clip.audible()) == things and clip.visible() == []
    expect playing.bring_next() is none
    playing.see_off()
  }

  expect playing.phase == :answering
  expect playing.bring_next() is none
}

test "a set has all of its street's kinds, and each handful rings out before the next comes" {
  street = each(Street.all)
  var rng = random.new(7)
  handfuls = dealing.deal_set(street, 1000, edit rng)
  expect street.kinds().all(kind => handfuls.any(handful => kinds_of(handful.drops).has(kind)))
  expect handfuls.all(handful => tones.silent_ms(handful.drops) < passerby_time.ms())

  // This is the last landing of the fullest handful, with every gap at its longest.
  at_ms = 700 + (street.most - 1) * street.gap_ms * 140 / 100
  expect tones.silent_ms(Kind.all.map(kind => Drop { kind, at_ms, force: 100 }))
    < passerby_time.ms()
}

// A handful's last thing lands no sooner than this, with the fewest things and the shortest gaps.
test "nothing that's dealt has rung out while a halt is still warned of at once" {
  street = each(Street.all)
  at_ms = 700 + (street.fewest - 1) * (street.gap_ms * 60 / 100)
  var rng = random.new(7)
  for handful in dealing.deal_set(street, 1000, edit rng) {
    expect handful.drops.any(drop => drop.at_ms >= at_ms)
  }

  for kind in Kind.all {
    for force in drops.gentlest..=drops.hardest {
      expect tones.silent_ms([Drop { kind, at_ms, force }]) >= shortest_ring_ms
    }
  }
}

fn kept(edit playing: Performance, answer: Answer) -> Outcome? {
  finished = playing.look_down(answer) else return none
  finished.hand_in()
}

test "an answer is taken only after the last passerby, and only once" {
  var playing = lane_set()
  for _ in fell {
    _ = playing.bring_next()
    expect kept(edit playing, 1) is none
    expect playing.outcome is none
    playing.see_off()
  }

  expect kept(edit playing, 65)?.answer == 65
  expect kept(edit playing, 72) is none
  expect playing.outcome == Outcome { street: :lane, length: 3, takings: 72, answer: 65 }
}

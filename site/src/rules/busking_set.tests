import random
import ./drops { Drop, kinds_of }
import ./kinds { Kind }

const fell: List<List<Kind>> = [[:pip, :tern], [:sol, :button, :tern], [:tern, :tern, :pip]]

fn lane_set() -> BuskingSet {
  BuskingSet(:lane, 3, fell.map(things => Handful { drops: things.map(kind => Drop { kind }) }))
}

test "each passerby waits for the last to go, and for a pause to end" {
  var playing = lane_set()
  for things in fell {
    playing.set_paused(true)
    expect playing.bring_next() is none
    playing.set_paused(false)
    clip = playing.bring_next() else panic("a passerby is due")
    expect kinds_of(clip.audible()) == things and clip.visible() == []
    expect playing.bring_next() is none
    playing.see_off()
  }

  expect playing.phase == :answering
  expect playing.bring_next() is none
}

test "a set has all of its street's kinds" {
  street = each(Street.all)
  var rng = random.new(7)
  handfuls = dealing.deal_set(street, 1000, edit rng)
  expect street.kinds().all(kind => handfuls.any(handful => kinds_of(handful.drops).has(kind)))
}

fn kept(edit playing: BuskingSet, answer: Answer) -> Outcome? {
  finished = playing.look_down(answer) else return none
  finished.hand_in()
}

test "an answer is taken only after the last passerby, and only once" {
  var playing = lane_set()
  for _ in fell {
    _ = playing.bring_next()
    expect kept(edit playing, 1) is none
    expect playing.outcome is none
    playing.see_off()
  }

  expect kept(edit playing, 65)?.answer == 65
  expect kept(edit playing, 72) is none
  expect playing.outcome == Outcome { street: :lane, length: 3, takings: 72, answer: 65 }
}

import ./drops { Drop }

fn two_handfuls() -> Round {
  Round(:lane, [
    Handful { drops: [Drop { kind: :pip }, Drop { kind: :sol }] },
    Handful { drops: [Drop { kind: :tern }, Drop { kind: :button }] },
  ])
}

fn look(edit round: Round) -> Attempt? { (try round.look_down()).hand_in() }

test "a round is played to its end, and scores the lists that were all right" {
  var round = two_handfuls()
  for kind in [Kind.sol, :tern, :pip] { round.add(kind) }
  round.take_back(1)
  expect look(edit round) == Attempt { fell: [:pip, :sol], listed: [:sol, :pip] }
  round.move_on()
  expect round.listed == [] and round.is_last()

  // The total is right, but the button was missed.
  round.add(:tern)
  _ = look(edit round)
  round.move_on()
  expect round.phase == :finished and round.score() == 1
}

test "a handful can't be skipped, marked twice, or listed again after a look" {
  var round = two_handfuls()
  round.move_on()
  expect look(edit round) is none and round.place == 0

  round.add(:pip)
  _ = look(edit round)
  round.add(:sol)
  round.take_back(0)
  expect look(edit round) is none
  expect round.listed == [:pip] and round.attempts.size == 1
}

test "a list stops at eight things" {
  var round = two_handfuls()
  for _ in 0..20 { round.add(:pip) }
  expect round.listed.size == 8
}

test "the takings grow as each coin lands, and a washer adds nothing" {
  drops = [
    Drop { kind: :tern, at_ms: 100 },
    Drop { kind: :washer, at_ms: 300 },
    Drop { kind: :sol, at_ms: 500 },
  ]
  expect [99, 100, 499, 500, 9000].map(ms => takings_by(drops, ms)) == [0, 5, 5, 55, 55]
}

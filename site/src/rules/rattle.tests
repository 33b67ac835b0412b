test "an Anchor lands and then clanks twice" {
  expect strikes(Drop { kind: :anchor, at_ms: 1000, force: 75 }) == [
    Strike { at_ms: 1000, strength: 7500 },
    Strike { at_ms: 1090, strength: 3600 },
    Strike { at_ms: 1124, strength: 1650 },
  ]
}

test "a harder landing takes longer to settle, in the same number of bounces" {
  kind = each(Kind.all)
  (gentle, hard) = (Drop { kind, force: drops.gentlest }, Drop { kind, force: drops.hardest })
  expect rest_ms(gentle) < rest_ms(hard)
  expect strikes(gentle).size == strikes(hard).size
}

test "no two kinds bounce the same number of times" {
  expect Set.of(Kind.all.map(kind => bounces_of(kind).size)).size == Kind.all.size
}

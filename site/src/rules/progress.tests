import ./mixups

test "a mix-up is forgotten after thirty more handfuls, and no sooner" {
  var progress = Progress {}
  progress.record(Attempt { fell: [:pip], listed: [:tern] })
  for _ in 0..29 { progress.record(Attempt { fell: [:pip], listed: [:pip] }) }
  expect mixups.confusions(progress.marks(), Kind.all).size == 1
  progress.record(Attempt { fell: [:pip], listed: [:pip] })
  expect mixups.confusions(progress.marks(), Kind.all) == []
}

test "each street asks only for its own kinds to be heard" {
  var progress = Progress {}
  for kind in [Kind.pip, :tern, :sol, :button, :pip] { progress.hear(kind) }
  expect progress.heard.size == 4
  expect progress.unheard(:lane) == []
  expect progress.unheard(:market) == [:moon, :washer]
}

test "a worse round leaves the best score alone" {
  var progress = Progress {}
  progress.record_score(:lane, 4)
  progress.record_score(:lane, 2)
  expect progress.best_scores.get(:lane) == 4 and progress.best_scores.get(:market) is none
}

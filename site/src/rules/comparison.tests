expect account_of([], [none]) == Account { charges: [], total: Loss { now: 0, was: 0 } }

test "the largest change comes first, and a gain ties with a loss of the same size" {
  account = account_of(
    [:any_howe, :bye_law, none, :vic_tor, :any_howe],
    [:vic_tor, :sods_law, :out_law, :sods_law, :out_law, :out_law],
  )
  expect account.charges.map(it => (it.thief, it.loss.change()))
    == [(:out_law, -3), (:sods_law, -2), (:any_howe, 2), (:bye_law, 1), (:vic_tor, 0)]
  expect account.total == Loss { now: 4, was: 6 }
}

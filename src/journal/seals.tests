fn tally_of(records: [Text]) -> Tally {
  var tally = Tally {}
  for record in records { tally = tally.followed_by(record) }
  tally
}

test "a seal reads back, and one that's changed or cut doesn't" (tally: Tally) {
  var saved = encode(tally)
  expect saved.size == 16 and decode(saved) == tally

  at = each(0..16)
  expect decode(saved[..at]) is none
  saved[at] ^= 1
  expect decode(saved) is none
}

// Labs have seals like this, so its layout can't change.
expect encode(tally_of(["1234", "56789"]))[..12] == [2, 0, 0, 0, 0, 0, 0, 0, 0x83, 0x92, 0x06, 0xe3]

test "a log is intact exactly if it begins with the sealed records" {
  logs: List<List<Text>> = [[], ["a"], ["b"], ["a", "a"], ["a", "b"], ["b", "a"], ["a", "b", "c"]]
  sealed = each(logs)
  log = each(logs)
  var audit = Audit(tally_of(sealed))
  for record in log { audit.add(record) }
  expect audit.is_intact() == (log.first_items(sealed.size) == sealed)
}

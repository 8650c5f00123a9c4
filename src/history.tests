fn kept(times: [Int]) -> List<Int> {
  var entries = List<Int>()
  for ms in times { add(edit entries, ms, entry => Moment.from_ms(entry)) }
  entries
}

test "entries that are 100 ms apart are all kept" {
  expect kept([0, 100, 200, 300]) == [0, 100, 200, 300]
}

test "faster entries are thinned, but the newest is always kept" {
  expect kept([0, 60, 120, 180, 240, 250]) == [0, 120, 240, 250]
  expect kept([0, 0, 0, 0]) == [0, 0]
}

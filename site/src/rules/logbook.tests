fn entry(percent: Percent, column: Column) -> Entry {
  Entry { percent, columns: List.filled(rows, column) }
}

test "each mountain keeps the first trail that reached its highest score" {
  var logbook = Logbook()
  kept = [entry(40, 1), entry(70, 2), entry(70, 3), entry(55, 4)].map(
    next => logbook.offer(:larch, next)
  )
  expect kept == [true, true, false, false]
  expect logbook.offer(:cinder, entry(0, 5))
  expect logbook.best(:larch) == entry(70, 2) and logbook.best(:marmot) is none
}

import ./saves { Saved, logbook_of }

fn entry(percent: Percent, column: Column) -> Entry {
  Entry { percent, columns: List.filled(rows, column) }
}

test "each mountain keeps the first trail that reached its highest score" {
  var logbook = Logbook()
  kept = [entry(40, 1), entry(70, 2), entry(70, 3), entry(55, 4)].map(
    next => logbook.offer(:larch, next)
  )
  expect kept == [true, true, false, false]
  expect logbook.offer(:cinder, entry(0, 5))
  expect logbook.best(:larch) == entry(70, 2) and logbook.best(:marmot) is none
}

test "whatever is saved for the rest, a mountain has just its own best, through later saves too" (
  saved: [Saved; 5],
  climbs: List<(Peak, Percent, Column)>,
) {
  var text = logbook_of(saved)
  var bests = saved.map(own => if own is :sound(percent, column) {
    some(entry(percent, column))
  } else {
    none
  })

  for (played, percent, column) in climbs {
    var logbook = Logbook.from_text(text) else panic("the logbook is lost")
    expect Peak.all.map(peak => logbook.best(peak)) == bests
    _ = logbook.offer(played, entry(percent, column))
    text = json.encode(logbook)
    if percent > (bests[Int(played)]?.percent else -1) {
      bests[Int(played)] = entry(percent, column)
    }
  }

  expect Peak.all.map(peak => Logbook.from_text(text)?.best(peak)) == bests
}

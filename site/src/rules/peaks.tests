import ./grid { all_spots }

test "every mountain has every kind of ground" {
  ground = each(Peak.all).ground()
  cover = each(Cover.all)
  expect all_spots().count(spot => ground.at(spot).cover == cover) > 100
}

test "a step to the next row is always a step up, so that a crew climbs steadily" {
  ground = each(Peak.all).ground()
  for spot in all_spots() {
    expect spot.below().all(lower => ground.at(lower).height() < ground.at(spot).height())
  }
}

test "a mountain narrows by at most a column in each row" {
  for row in 0..top_row { expect 0 <= half_width(row) - half_width(row + 1) <= 1 }
}

expect Peak.all.map(peak => peak.next()) == [:marmot, :rattle, :shepherd, :cinder, :larch]

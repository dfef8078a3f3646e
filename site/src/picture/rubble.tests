import ../rules/peaks { Peak }
import ../rules/slopes { season_on, zigzag }

test "a stone is replayed down the picture, from where it came loose to where it's counted" {
  stones = season_on(each(Peak.all), zigzag(13)).last_month().rockfall.stones
  expect stones.any(stone => stone.has_fallen) and stones.any(stone => not stone.has_fallen)
  for stone in stones {
    places = List.filled_by(101, tick => {
      seconds = long_after * F64(tick) / 100.0
      place_after(stone, rows_rolled(stone, seconds))
    })

    expect places[0] == point_of(stone.path[0]) and has_landed(stone, long_after)
    for tick in 1..=100 { expect places[tick].y >= places[tick - 1].y }
    if stone.has_fallen {
      expect places[100].y > foot + 20.0
    } else {
      expect places[100] == point_of(stone.end())
    }
  }
}

import random
import ../rules/grid { Row, Spot, top_row }
import ../rules/peaks { Peak }
import ../rules/slopes { even_slope, season_on, zigzag }
import ../rules/stones { Rockfall }

const frames_per_second = 60.0

// The game's clock moves on by a quarter of a second at most, so whatever is true for that long is
// sure to be drawn. This is how many frames there are before that last stretch.
fn frames_in(seconds: F64) -> Int {
  ((seconds - 0.25) * frames_per_second).to_int() else panic("that isn't a time")
}

// These two give how far a stone has rolled in each frame that shows it.
fn replay_in_climb(stone: Stone) -> List<F64> {
  row = F64(stone.path[0].row)
  List.filled_by(
    frames_in((F64(top_row) + summit_rest - row) / steps_per_second) + 1,
    frame => rolled_in_climb(stone, row + F64(frame) / frames_per_second * steps_per_second),
  )
}

fn replay_in_storm(stone: Stone) -> List<F64> {
  List
    .filled_by(
      frames_in(storm_seconds) + 1,
      frame => F64(frame) / frames_per_second / storm_seconds,
    )
    .filter_map(storm => rolled_in_storm(stone, Day { month: 0, hiking: 1.0, storm }))
}

// The stone has to go down the picture, by under five rows in a frame, from where it came loose to
// where it's counted.
fn check_replay(stone: Stone, rolled: [F64]) {
  expect place_after(stone, 0.0) == point_of(stone.path[0]) and 0.0 <= rolled[0] < 1.0
  for frame in 1..rolled.size {
    if rolled[frame] == rolled[frame - 1] { continue }
    drop = place_after(stone, rolled[frame]).y - place_after(stone, rolled[frame - 1]).y
    expect 0.0 <= drop < 5.0 * layout.row_height
  }

  last = rolled[rolled.size - 1]
  expect has_landed(stone, last)
  if stone.has_fallen {
    expect place_after(stone, last).y > foot + 20.0
  } else {
    expect place_after(stone, last) == point_of(stone.end())
  }
}

// This tries each stone both ways, whichever way it came loose.
fn check_replays(stones: [Stone]) {
  for stone in stones {
    check_replay(stone, replay_in_climb(stone))
    check_replay(stone, replay_in_storm(stone))
  }
}

test "a stone is replayed down the picture, from where it came loose to where it's counted" {
  stones = season_on(each(Peak.all), zigzag(13)).last_month().rockfall.stones
  expect stones.any(stone => stone.has_fallen) and stones.any(stone => not stone.has_fallen)
  check_replays(stones)
}

test "whatever the turns, every stone is seen to land" (peak: Peak, presses: List<Row>) {
  set_time_limit(2m)
  check_replays(season_on(peak, presses.map(row => Int(row))).last_month().rockfall.stones)
}

test "a stone that rolls off the bottom is seen to land, from however high up" {
  set_time_limit(2m)
  ground = even_slope(:crag)
  var rockfall = Rockfall(), rng = random.new(1)
  for row in 0..top_row {
    for column in 24..29 { rockfall.dislodge(ground, Spot { column, row }, edit rng) }
  }

  expect rockfall.stones.all(stone => stone.has_fallen)
  check_replays(rockfall.stones)
}

test "short falls aren't hurried, and still string out" {
  var rockfall = Rockfall(), rng = random.new(1)
  for column in 20..30 {
    rockfall.dislodge(even_slope(:crag), Spot { column, row: 50 }, edit rng)
  }

  // In their first second, the slowest stones go 15.4 rows and the fastest 33.
  rolled = rockfall.stones.map(stone => rolled_in_climb(stone, 50.0 + steps_per_second))
  expect rolled.all(rows => 15.4 <= rows <= 33.0)
  expect rolled.any(rows => rows < 20.0) and rolled.any(rows => rows > 28.0)
}

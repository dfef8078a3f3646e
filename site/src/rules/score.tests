import ./hikers { Hiker, Walk }
import ./peaks { Peak }
import ./slopes { climb_of, good_presses, season_on, zigzag }

const trailhead = Spot { column: 26, row: 0 }

// A month in which this many hikers stood on the trailhead, and this many beside it.
fn month_of(on_it: Int, beside_it: Int) -> Month {
  hiker = Hiker { kind: :runner, haste: 1, caution: 1, scruple: 0 }
  spots = List.filled(on_it, trailhead) + List.filled(beside_it, Spot { column: 25, row: 0 })
  walks = spots.map(spot => Walk { hiker, path: [spot], taken: [] })
  Month { walks, ground: slopes.even_slope(:meadow), rockfall: Rockfall() }
}

test "a step is in use only if more than half of the hikers walked on it" {
  expect fate_of(trailhead, month_of(13, 12)) == :in_use
  expect fate_of(trailhead, month_of(12, 12)) == :bypassed
  expect fate_of(trailhead, month_of(0, 0)) == :bypassed
}

test "a step that's washed out isn't in use, though everyone clambers across it" {
  var month = month_of(25, 0)
  month.ground.wash_out(trailhead)
  expect fate_of(trailhead, month) == :washed_out
}

test "a score is rounded down" {
  expect Score { fates: List.filled(155, Fate.in_use) + [Fate.buried] }.percent() == 99
  expect Score { fates: [:in_use, :in_use, :bypassed] }.percent() == 66
}

expect [0, 54, 55, 64, 65, 79, 80, 100].map(percent => stars_for(percent))
  == [0, 0, 1, 1, 2, 2, 3, 3]

fn score_on(peak: Peak, presses: [Int]) -> Score {
  season = season_on(peak, presses)
  Score(season.trail, season.last_month())
}

test "every mountain's three stars can be won" {
  peak = each(Peak.all)
  expect stars_for(score_on(peak, good_presses(peak)).percent()) == 3
}

test "a crew that's left alone has its trail bypassed" {
  score = score_on(each(Peak.all), [])
  expect stars_for(score.percent()) == 0 and score.steps(:bypassed) > 60
}

test "a crew that turns at every step buries its own trail" {
  score = score_on(each(Peak.all), zigzag(1))
  expect stars_for(score.percent()) == 0 and score.steps(:buried) > 100
}

// The two harms come closest with legs of these lengths.
test "the crew is blamed just if its own stones are on most of the steps that were lost" {
  set_time_limit(2m)
  peak = each(Peak.all)
  delay = each(0, 7, 14, 21)
  climb = climb_of(peak, zigzag(each(3..=10)).map(row => row + delay))
  september = Season(climb, peak.seed).last_month()
  lost = climb.trail.steps.filter(step => fate_of(step, september) != :in_use)
  under_own_stones = lost.count(
    step => climb.rockfall.stones.count(stone => not stone.has_fallen and stone.end() == step) >= 2
  )

  harm = worst_harm(Score.at_opening(climb.trail, climb.rockfall), Score(climb.trail, september))
  expect (harm == :own_stones) == (under_own_stones * 2 > lost.size)
}

import ./grid { Row }
import ./ground { Cover }
import ./shortcuts { find_shortcuts }
import ./slopes { climb_on, even_slope, zigzag }
import ./stones { Rockfall }

fn walk_up(hiker: Hiker, cover: Cover, presses: [Int]) -> Walk {
  climb = climb_on(cover, presses)
  hiker.walk(climb.trail, find_shortcuts(climb.ground, Rockfall(), climb.trail))
}

fn typical(kind: Kind) -> Hiker {
  Hiker { kind, haste: kind.haste * 100, caution: kind.caution * 100, scruple: kind.scruple * 100 }
}

test "long legs across a meadow tempt everyone but the strollers" {
  kind = each(Kind.all)
  expect walk_up(typical(kind), :meadow, zigzag(20)).taken.is_empty() == (kind == :stroller)
}

test "the same legs through a forest tempt nobody" {
  expect walk_up(typical(each(Kind.all)), :forest, zigzag(20)).taken.is_empty()
}

test "short legs aren't worth cutting" {
  expect walk_up(typical(each(Kind.all)), :meadow, zigzag(3)).taken.is_empty()
}

test "a shortcut that only ties with the trail isn't taken" {
  trail = climb_on(:meadow, [2]).trail
  path: List<Spot> = [trail.steps[1], Spot { column: 27, row: 2 }, trail.steps[3]]
  by_trail = Effort { distance: 100, steepness: 10 }
  (steepness, is_taken) = each((29, true), (30, false))
  cut = Shortcut { from: 1, to: 3, path, scramble: Effort { distance: 40, steepness }, by_trail }
  walk = Hiker { kind: :runner, haste: 1, caution: 3, scruple: 0 }.walk(trail, [cut])
  expect walk.path[2].column == if is_taken { 27 } else { 28 }
}

test "a hiker goes from the trailhead to the summit without a jump" (
  presses: List<Row>,
  kind: Kind,
) {
  rows = presses.map(row => Int(row))
  path = walk_up(typical(kind), :meadow, rows).path
  trail = climb_on(:meadow, rows).trail
  expect (path[0], path[path.size - 1]) == (trail.steps[0], trail.end())
  for i in 1..path.size { expect path[i].below().has(path[i - 1]) }
}

test "of two shortcuts from one step, a hiker takes the one that saves more by their own measure" {
  trail = climb_on(:meadow, [3]).trail
  by_trail = Effort { distance: 100, steepness: 100 }
  from_step_2 = find_shortcuts(even_slope(:meadow), Rockfall(), trail).filter(cut => cut.from == 2)
  short = Shortcut { ..from_step_2[0], by_trail, scramble: Effort { distance: 10, steepness: 90 } }
  gentle = Shortcut { ..from_step_2[1], by_trail, scramble: Effort { distance: 90, steepness: 10 } }
  hasty = Hiker { kind: :runner, haste: 2, caution: 1, scruple: 0 }
  wary = Hiker { kind: :runner, haste: 1, caution: 2, scruple: 0 }
  expect hasty.walk(trail, [short, gentle]).taken == [short]
  expect wary.walk(trail, [short, gentle]).taken == [gentle]
}

test "hikers of one kind differ, by up to a fifth in haste and caution and 30% in scruple" {
  var rng = random.new(1)
  crowd = List.filled_by(2000, _ => Hiker(:day_hiker, edit rng))
  expect extremes(crowd.map(hiker => hiker.haste)) == (800, 1200)
  expect extremes(crowd.map(hiker => hiker.caution)) == (2400, 3600)
  expect extremes(crowd.map(hiker => Int(hiker.scruple))) == (2_310_000, 4_290_000)
}

fn extremes(numbers: [Int]) -> (Int?, Int?) { (numbers.min(), numbers.max()) }

test "runners mind steepness the least for their haste, then day hikers, backpackers and strollers" {
  wariness = Kind.all.map(kind => kind.caution * 100 / kind.haste)
  for i in 1..wariness.size { expect wariness[i - 1] < wariness[i] }
}

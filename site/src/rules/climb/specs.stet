// The words that the claims about a climb use. None of this runs in the game. Some of it looks like
// a copy of the code that it checks, and has to stay apart from that.
part of climb

pub spec fn Climb.began_on(self, untouched: Ground, seed: u64) -> Bool {
  @origin == (untouched, seed)
}

// However two crews came to dig the same trail, in one go or with any amount of reworking, they
// leave the same ground and the same stones.
pub proof fn only_the_trail_matters(one: Climb, other: Climb, untouched: Ground, seed: u64) {
  require one.began_on(untouched, seed), other.began_on(untouched, seed), one.trail == other.trail

  claim one.ground == other.ground and one.rockfall == other.rockfall
}

// What's left by digging these steps one after another, on an untouched mountain. It's none if
// they're too few to be a trail.
spec fn in_one_go(untouched: Ground, seed: u64, steps: [Spot]) -> (Ground, Rockfall, Rng)? {
  last = steps.size - 1
  if last < 1 { return none }
  if last == 1 {
    return (dug(dug(untouched, steps[0]), steps[1]), Rockfall(), random.new(seed))
  }

  (ground, rockfall, rng) = try in_one_go(untouched, seed, steps[..last])
  is_hairpin = steps[last - 2].column == steps[last].column
  after = shaken(rockfall, ground, steps[last - 1], is_hairpin, rng)
  (dug(ground, steps[last]), after.0, after.1)
}

// These two serve only `in_one_go`. A spec function can't assume that a call returns if it edits an
// argument, so they make those calls on copies.
fn dug(take ground: Ground, step: Spot) -> Ground {
  ground.dig(step)
  ground
}

fn shaken(
  take rockfall: Rockfall,
  ground: Ground,
  here: Spot,
  is_hairpin: Bool,
  take rng: Rng,
) -> (Rockfall, Rng) {
  shake_loose(edit rockfall, ground, here, is_hairpin, edit rng)
  (rockfall, rng)
}

// How many of the taps that were waiting at row `start` are left after these steps. Each hairpin
// uses one.
spec fn taps_left(steps: [Spot], start: Int, taps: Int) -> Int {
  last = steps.size - 1
  if last <= start or last < 2 { return taps }
  before = taps_left(steps[..last], start, taps)
  if before > 0 and steps[last - 2].column == steps[last].column { before - 1 } else { before }
}

// The step out of this row makes a hairpin if a tap is waiting, and otherwise goes toward the
// target column, or straight on if that's just above. Only the mountain's edge can prevent it.
spec fn is_finishing_step(steps: [Spot], row: Int, target: Int, taps: Int) -> Bool {
  (before, here) = (steps[row - 1].column, steps[row].column)
  wanted = if taps > 0 {
    before
  } else if target == here {
    2 * here - before
  } else if target < here {
    here - 1
  } else {
    here + 1
  }

  (steps[row + 1].column == wanted) == is_on_mountain(wanted, row + 1)
}

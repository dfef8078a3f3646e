// The crew's way up the mountain: the turns that it's told to make, and the stones that it digs
// out.
import random { Rng }
import ./grid { Column, Spot, rows, top_row }
import ./ground { Cover, Ground, Patch }
import ./peaks { is_on_mountain }
import ./stones { Rockfall, goes_down }
import ./trail { Heading, Trail }

pub const steps_per_second = 5.0

// The crew rests at the top for as long as this many steps take, while the last stones land.
pub const summit_rest = 14.0

// On average, this many ordinary steps dislodge as many stones as one hairpin.
const digs_per_hairpin = 28

pub type Climb {
  pub readonly ground: Ground,
  pub readonly trail: Trail,
  pub readonly rockfall: Rockfall,
  // The crew turns at most once in a step, so a press that comes too soon waits here.
  pub readonly turns_owed: Int,
  rng: Rng,
  // The untouched mountain and the seed that the climb began with.
  origin: ProofOnly<(Ground, u64)>,
}
  claim @turns_owed >= 0
  // Every stone that the crew has dislodged went downhill, and stayed on the mountain.
  claim every stone in @rockfall.stones { goes_down(@ground, stone.path) }
  // The ground is dug along the trail, and is otherwise untouched.
  claim every spot: Spot {
    @ground.at(spot) == Patch {
      cover: @ground.at(spot).cover,
      level: @ground.at(spot).level,
      is_trail: @trail.has(spot),
    }
  }
  // The ground and the stones depend on where the trail went, and not on how it came to be dug.
  claim in_one_go(@origin.0, @origin.1, @trail.steps) == some((@ground, @rockfall, @rng))

// What's left by digging these steps one after another, on an untouched mountain.
spec fn in_one_go(untouched: Ground, seed: u64, steps: [Spot]) -> (Ground, Rockfall, Rng)? {
  last = steps.size - 1
  if last < 1 { return none }
  if last == 1 {
    return (dug(dug(untouched, steps[0]), steps[1]), Rockfall(), random.new(seed))
  }

  (ground, rockfall, rng) = try in_one_go(untouched, seed, steps[..last])
  is_hairpin = steps[last - 2].column == steps[last].column
  after = try shaken(rockfall, ground, steps[last - 1], is_hairpin, rng)
  (dug(ground, steps[last]), after.0, after.1)
}

fn dug(take ground: Ground, step: Spot) -> Ground {
  ground.dig(step)
  ground
}

fn shaken(
  take rockfall: Rockfall,
  ground: Ground,
  here: Spot,
  is_hairpin: Bool,
  take rng: Rng,
) -> (Rockfall, Rng)? {
  shake_loose(edit rockfall, ground, here, is_hairpin, edit rng)
  (rockfall, rng)
}

pub spec fn Climb.began_on(self, untouched: Ground, seed: u64) -> Bool {
  @origin == (untouched, seed)
}

// However two crews came to dig the same trail, in one go or with any amount of reworking, they
// leave the same ground and the same stones.
pub proof fn only_the_trail_matters(one: Climb, other: Climb, untouched: Ground, seed: u64) {
  require one.began_on(untouched, seed), other.began_on(untouched, seed), one.trail == other.trail

  claim one.ground == other.ground and one.rockfall == other.rockfall
}

pub fn Climb.new(take ground: Ground, seed: u64) -> Climb {
  proved require ground.is_untouched()
  claim result.ground.is_same_mountain(old ground)
  claim result.began_on(old ground, seed) and result.trail == Trail()
  claim result.rockfall.stones.is_empty() and result.turns_owed == 0

  origin: ProofOnly<(Ground, u64)> = proof_only((ground, seed))
  trail = Trail()
  for step in trail.steps { ground.dig(step) }
  Climb { ground, trail, rockfall: Rockfall(), turns_owed: 0, rng: random.new(seed), origin }
}

pub fn Climb.call_turn(edit self) {
  claim identical(self, Climb { ..old self, turns_owed: old @turns_owed + 1 })

  @turns_owed += 1
}

// Which way the crew will dig next.
pub fn Climb.next_heading(self) -> Heading {
  spec ahead = @trail.heading()

  // The crew never gets stuck below the summit.
  claim @trail.is_finished() or @trail.has_room(result)

  // Only a press or the edge of the mountain turns it, and a press does wherever there's room.
  spec column = @trail.end().column
  spec next_row = @trail.steps.size
  claim if next_row < rows and @turns_owed == 0 and is_on_mountain(column + ahead.shift, next_row) {
    result == ahead
  }

  claim if next_row < rows and @turns_owed > 0 and is_on_mountain(column - ahead.shift, next_row) {
    result != ahead
  }

  heading = @trail.heading()
  wanted = if @turns_owed > 0 { heading.reversed() } else { heading }
  if @trail.has_room(wanted) { wanted } else { wanted.reversed() }
}

// Digs one step of trail, unless the crew is at the summit.
pub fn Climb.advance(edit self) {
  claim if old @trail.is_finished() { identical(self, old self) }
  claim if not old @trail.is_finished() {
    @trail.steps.size == old @trail.steps.size + 1 and @trail.heading() == old @next_heading()
  }

  // A press is used up by a hairpin, and by nothing else.
  claim @turns_owed
    == if @trail.heading() == old @trail.heading() {
      old @turns_owed
    } else {
      max(old @turns_owed - 1, 0)
    }

  // What's been dug stays dug, and digging doesn't reshape the mountain.
  claim @trail.steps[..old @trail.steps.size] == old @trail.steps
  claim @ground.is_same_mountain(old @ground) and @origin == old @origin

  // No stone is lost or moved. New ones start where the crew stood: all that are loose there at a
  // hairpin, and otherwise one at most.
  spec earlier = old @rockfall.stones.size
  claim @rockfall.adds_to(old @rockfall, @ground)
  claim every stone in @rockfall.stones[earlier..] { stone.path[0] == old @trail.end() }
  claim if @trail.heading() == old @trail.heading() {
    @rockfall.stones.size <= earlier + 1
  } else {
    @rockfall.stones.size == earlier + @ground.at(old @trail.end()).cover.looseness
  }

  if @trail.is_finished() { return }
  heading = @next_heading()
  is_hairpin = heading != @trail.heading()
  if is_hairpin and @turns_owed > 0 { @turns_owed -= 1 }

  shake_loose(edit @rockfall, @ground, @trail.end(), is_hairpin, edit @rng)
  @trail.extend(heading)
  @ground.dig(@trail.end())
}

// Digs the rest of the way to the summit, making for a line that has this column in each row. It
// may be one that no crew could have dug, since a saved line is dashed in whatever its shape.
pub fn Climb.finish_on(edit self, line: [Column]) {
  require line.size == rows
  spec start = old @trail.end().row
  spec taps = old @turns_owed

  // It gets to the summit, and what's been dug stays dug, with every stone where it was.
  claim @trail.is_finished() and @trail.steps[..=start] == old @trail.steps
  claim @rockfall.adds_to(old @rockfall, @ground) and @origin == old @origin

  claim every row in start..top_row {
    is_finishing_step(
      @trail.steps,
      row,
      line[row + 1],
      taps_left(@trail.steps[..=row], start, taps),
    )
  }

  // Once the crew is on a trail that could have been dug, with no tap waiting, it never leaves it.
  claim every dashed: Trail {
    every met in start..rows {
      if dashed.columns() == line
          and @trail.steps[met] == dashed.steps[met]
          and taps_left(@trail.steps[..=met], start, taps) == 0 {
        @trail.steps[met..] == dashed.steps[met..]
      }
    }
  }

  while not @trail.is_finished() {
    invariant @trail.steps.size > start and @trail.steps[..=start] == old @trail.steps
    invariant @turns_owed == taps_left(@trail.steps, start, taps)
    invariant every row in start..@trail.end().row {
      is_finishing_step(
        @trail.steps,
        row,
        line[row + 1],
        taps_left(@trail.steps[..=row], start, taps),
      )
    }

    invariant every met in start..@trail.steps.size {
      if taps_left(@trail.steps[..=met], start, taps) == 0 { @turns_owed == 0 }
    }

    invariant every dashed: Trail {
      every met in start..@trail.steps.size {
        if dashed.columns() == line
            and @trail.steps[met] == dashed.steps[met]
            and taps_left(@trail.steps[..=met], start, taps) == 0 {
          every row in met..@trail.steps.size { @trail.steps[row] == dashed.steps[row] }
        }
      }
    }

    back = @trail.heading().reversed()
    is_line_behind = (line[@trail.steps.size] - @trail.end().column) * back.shift > 0
    if @turns_owed == 0 and is_line_behind and @trail.has_room(back) { @call_turn() }
    @advance()
  }
}

// How many of the taps that were waiting at row `start` are left after these steps. Each hairpin
// uses one.
spec fn taps_left(steps: [Spot], start: Int, taps: Int) -> Int {
  last = steps.size - 1
  if last <= start or last < 2 { return taps }
  before = taps_left(steps[..last], start, taps)
  if before > 0 and steps[last - 2].column == steps[last].column { before - 1 } else { before }
}

// The step out of this row makes a hairpin if a tap is waiting, and otherwise goes toward the
// target column, or straight on if that's just above. Only the mountain's edge can prevent it.
spec fn is_finishing_step(steps: [Spot], row: Int, target: Int, taps: Int) -> Bool {
  (before, here) = (steps[row - 1].column, steps[row].column)
  wanted = if taps > 0 {
    before
  } else if target == here {
    2 * here - before
  } else if target < here {
    here - 1
  } else {
    here + 1
  }

  (steps[row + 1].column == wanted) == is_on_mountain(wanted, row + 1)
}

// Digs an earlier trail again from the trailhead, as far as this row. Every stone then falls as it
// did the first time, and so does any that's dug out afterward.
pub fn Climb.along(take ground: Ground, seed: u64, trail: Trail, last_row: Int) -> Climb {
  proved require ground.is_untouched()
  require 1 <= last_row < trail.steps.size
  claim result.began_on(old ground, seed)
  claim result.trail.steps == trail.steps[..=last_row] and result.turns_owed == 0

  var climb = Climb(ground, seed)
  for row in 1..last_row {
    if trail.turns_at(row) { climb.call_turn() }
    climb.advance()
  }

  climb
}

// Takes the crew back to the hairpin before the one at this position, or else to the trailhead. The
// step out of it is dug too, since that's what makes it a hairpin.
pub fn Climb.before_bend(take ground: Ground, seed: u64, trail: Trail, position: Int) -> Climb {
  proved require ground.is_untouched()
  claim result.began_on(old ground, seed) and result.turns_owed == 0

  // It has the old trail up to a step past where the crew waits, with just the earlier hairpins.
  spec waits_at = result.trail.steps.size - 2
  claim result.trail.steps == trail.steps[..waits_at + 2]
  claim if position == 0 {
    waits_at == 0
  } else {
    waits_at == trail.hairpin_rows()[position - 1] and result.trail.turns_at(waits_at)
  }

  row = if position == 0 { 0 } else { trail.hairpin_rows()[position - 1] }
  Climb.along(ground, seed, trail, row + 1)
}

fn shake_loose(
  edit rockfall: Rockfall,
  ground: Ground,
  here: Spot,
  is_hairpin: Bool,
  edit rng: Rng,
) {
  stones = stones_dug(ground.at(here).cover, is_hairpin, edit rng)
  for _ in 0..stones { rockfall.dislodge(ground, here, edit rng) }
}

fn stones_dug(cover: Cover, is_hairpin: Bool, edit rng: Rng) -> Int {
  if is_hairpin { return cover.looseness }
  if rng.below(digs_per_hairpin) < cover.looseness { 1 } else { 0 }
}

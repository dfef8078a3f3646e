// The crew's way up the mountain: the turns that it's told to make, and the stones that it digs
// out.
import random { Rng }
import ./grid { Column, Spot, rows, top_row }
import ./ground { Cover, Ground, Patch }
import ./peaks { is_on_mountain }
import ./stones { Rockfall, goes_down }
import ./trail { Heading, Trail }

part climb/finishing, climb/reworking, climb/specs

// On average, this many ordinary steps dislodge as many stones as one hairpin.
const digs_per_hairpin = 28

pub type Climb {
  pub readonly ground: Ground,
  pub readonly trail: Trail,
  pub readonly rockfall: Rockfall,
  // The crew turns at most once in a step, so a press that comes too soon waits here.
  pub readonly turns_owed: Int,
  rng: Rng,
  // The untouched mountain and the seed that the climb began with.
  origin: ProofOnly<(Ground, u64)>,
}
  claim @turns_owed >= 0
  // Every stone that the crew has dislodged went downhill, and stayed on the mountain.
  claim every stone in @rockfall.stones { goes_down(@ground, stone.path) }
  // The ground is dug along the trail, and is otherwise untouched.
  claim every spot: Spot {
    @ground.at(spot) == Patch {
      cover: @ground.at(spot).cover,
      level: @ground.at(spot).level,
      is_trail: @trail.has(spot),
    }
  }
  // The ground and the stones depend on where the trail went, and not on how it came to be dug.
  claim in_one_go(@origin.0, @origin.1, @trail.steps) == some((@ground, @rockfall, @rng))

pub fn Climb.new(take ground: Ground, seed: u64) -> Climb {
  proved require ground.is_untouched()
  claim result.ground.is_same_mountain(old ground)
  claim result.began_on(old ground, seed) and result.trail == Trail()
  claim result.rockfall.stones.is_empty() and result.turns_owed == 0

  origin: ProofOnly<(Ground, u64)> = proof_only((ground, seed))
  trail = Trail()
  for step in trail.steps { ground.dig(step) }
  Climb { ground, trail, rockfall: Rockfall(), turns_owed: 0, rng: random.new(seed), origin }
}

pub fn Climb.call_turn(edit self) {
  claim identical(self, Climb { ..old self, turns_owed: old @turns_owed + 1 })

  @turns_owed += 1
}

// Which way the crew will dig next.
pub fn Climb.next_heading(self) -> Heading {
  spec ahead = @trail.heading()

  // The crew never gets stuck below the summit.
  claim @trail.is_finished() or @trail.has_room(result)

  // Only a press or the edge of the mountain turns it, and a press does wherever there's room.
  spec column = @trail.end().column
  spec next_row = @trail.steps.size
  claim if next_row < rows and @turns_owed == 0 and is_on_mountain(column + ahead.shift, next_row) {
    result == ahead
  }

  claim if next_row < rows and @turns_owed > 0 and is_on_mountain(column - ahead.shift, next_row) {
    result != ahead
  }

  heading = @trail.heading()
  wanted = if @turns_owed > 0 { heading.reversed() } else { heading }
  if @trail.has_room(wanted) { wanted } else { wanted.reversed() }
}

// Digs one step of trail, unless the crew is at the summit.
pub fn Climb.advance(edit self) {
  claim if old @trail.is_finished() { identical(self, old self) }
  claim if not old @trail.is_finished() {
    @trail.steps.size == old @trail.steps.size + 1 and @trail.heading() == old @next_heading()
  }

  // A press is used up by a hairpin, and by nothing else.
  claim @turns_owed
    == if @trail.heading() == old @trail.heading() {
      old @turns_owed
    } else {
      max(old @turns_owed - 1, 0)
    }

  // What's been dug stays dug, and digging doesn't reshape the mountain.
  claim @trail.steps[..old @trail.steps.size] == old @trail.steps
  claim @ground.is_same_mountain(old @ground) and @origin == old @origin

  // No stone is lost or moved. New ones start where the crew stood: all that are loose there at a
  // hairpin, and otherwise one at most.
  spec earlier = old @rockfall.stones.size
  claim @rockfall.adds_to(old @rockfall, @ground)
  claim every stone in @rockfall.stones[earlier..] { stone.path[0] == old @trail.end() }
  claim if @trail.heading() == old @trail.heading() {
    @rockfall.stones.size <= earlier + 1
  } else {
    @rockfall.stones.size == earlier + @ground.at(old @trail.end()).cover.looseness
  }

  if @trail.is_finished() { return }
  heading = @next_heading()
  is_hairpin = heading != @trail.heading()
  if is_hairpin and @turns_owed > 0 { @turns_owed -= 1 }

  shake_loose(edit @rockfall, @ground, @trail.end(), is_hairpin, edit @rng)
  @trail.extend(heading)
  @ground.dig(@trail.end())
}

fn shake_loose(
  edit rockfall: Rockfall,
  ground: Ground,
  here: Spot,
  is_hairpin: Bool,
  edit rng: Rng,
) {
  stones = stones_dug(ground.at(here).cover, is_hairpin, edit rng)
  for _ in 0..stones { rockfall.dislodge(ground, here, edit rng) }
}

fn stones_dug(cover: Cover, is_hairpin: Bool, edit rng: Rng) -> Int {
  if is_hairpin { return cover.looseness }
  if rng.below(digs_per_hairpin) < cover.looseness { 1 } else { 0 }
}

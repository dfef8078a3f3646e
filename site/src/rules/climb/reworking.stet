// Going back to part of an earlier trail.
part of climb

// Digs an earlier trail again from the trailhead, as far as this row. Every stone then falls as it
// did the first time, and so does any that's dug out afterward.
pub fn Climb.along(take ground: Ground, seed: u64, trail: Trail, last_row: Int) -> Climb {
  proved require ground.is_untouched()
  require 1 <= last_row < trail.steps.size
  claim result.began_on(old ground, seed)
  claim result.trail.steps == trail.steps[..=last_row] and result.turns_owed == 0

  var climb = Climb(ground, seed)
  for row in 1..last_row {
    if trail.turns_at(row) { climb.call_turn() }
    climb.advance()
  }

  climb
}

// Takes the crew back to the hairpin before the one at this position, or else to the trailhead. The
// step out of it is dug too, since that's what makes it a hairpin.
pub fn Climb.before_bend(take ground: Ground, seed: u64, trail: Trail, position: Int) -> Climb {
  proved require ground.is_untouched()
  claim result.began_on(old ground, seed) and result.turns_owed == 0

  // It has the old trail up to a step past where the crew waits, with just the earlier hairpins.
  spec waits_at = result.trail.steps.size - 2
  claim result.trail.steps == trail.steps[..waits_at + 2]
  claim if position == 0 {
    waits_at == 0
  } else {
    waits_at == trail.hairpin_rows()[position - 1] and result.trail.turns_at(waits_at)
  }

  row = if position == 0 { 0 } else { trail.hairpin_rows()[position - 1] }
  Climb.along(ground, seed, trail, row + 1)
}

// Plain slopes for tests, on which an answer can be worked out by hand.
import ./climb { Climb }
import ./ground { Cover, Ground, Patch }

// It rises a meter in each row.
pub fn even_slope(cover: Cover) -> Ground { Ground(spot => Patch { cover, level: spot.row * 100 }) }

// Climbs to the summit, with a press on reaching each of these rows.
pub fn climbed(take climb: Climb, presses: [Int]) -> Climb {
  while not climb.trail.is_finished() {
    for row in presses {
      if row == climb.trail.end().row { climb.call_turn() }
    }

    climb.advance()
  }

  climb
}

// The presses for a zigzag up the middle, whose legs each have this many steps.
pub fn zigzag(leg: Int) -> List<Int> {
  List.filled_by(160 / leg, turn => max(leg / 2, 1) + turn * leg)
}

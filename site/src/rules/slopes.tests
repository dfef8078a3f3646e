// Slopes and climbs that the tests share.
import ./climb { Climb }
import ./ground { Cover, Ground, Patch }
import ./peaks { Peak }
import ./season { Season }

// It rises a meter in each row.
pub fn even_slope(cover: Cover) -> Ground { Ground(spot => Patch { cover, level: spot.row * 100 }) }

// Climbs to the summit, with a press on reaching each of these rows.
pub fn climbed(take climb: Climb, presses: [Int]) -> Climb {
  while not climb.trail.is_finished() {
    for row in presses {
      if row == climb.trail.end().row { climb.call_turn() }
    }

    climb.advance()
  }

  climb
}

// The presses for a zigzag up the middle, whose legs each have this many steps.
pub fn zigzag(leg: Int) -> List<Int> {
  List.filled_by(160 / leg, turn => max(leg / 2, 1) + turn * leg)
}

// A good line up each mountain, which was found by a search.
pub table good_presses(peak: Peak) -> List<Int> {
  :larch    => [6, 15, 23, 38, 48, 61, 78, 86, 90, 97, 109, 113, 115, 121, 125, 129, 137]
  :marmot   => [6, 14, 25, 37, 45, 54, 70, 81, 94, 102, 115, 118, 128, 132, 137]
  :rattle   => [6, 15, 23, 37, 46, 60, 76, 85, 91, 98, 106, 111, 115, 120, 128, 137, 146]
  :shepherd => [15, 23, 34, 42, 52, 57, 61, 69, 85, 96, 118, 128, 143]
  :cinder   => [7, 18, 33, 43, 59, 69, 81, 89, 99, 117, 124, 134, 136]
}

pub fn climb_on(cover: Cover, presses: [Int], seed: u64 = 1) -> Climb {
  climbed(Climb(even_slope(cover), seed), presses)
}

pub fn start_of(peak: Peak) -> Climb { Climb(peak.ground(), peak.seed) }

pub fn climb_of(peak: Peak, presses: [Int]) -> Climb { climbed(start_of(peak), presses) }

pub fn season_on(peak: Peak, presses: [Int]) -> Season {
  Season(climb_of(peak, presses), peak.seed)
}

// The column of each step.
pub fn line_of(climb: Climb) -> List<Int> { climb.trail.steps.map(step => Int(step.column)) }

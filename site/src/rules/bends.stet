// Which of a trail's hairpins is to blame for each step that the season cost it.
import ./grid { Spot }
import ./month { Month }
import ./score { Fate, Score, fate_of }
import ./shortcuts { Shortcut }
import ./trail { Trail }

// A step that's no longer in use.
pub data Loss { row: Int, fate: Fate }

// A hairpin, with the steps that are charged to it.
pub data Bend { row: Int, losses: List<Loss> }

pub fn Bend.steps(self, fate: Fate) -> Int { @losses.count(loss => loss.fate == fate) }

// Whether the hairpin in this row is the one that a lost step should be charged to.
spec fn is_to_blame(hairpin: Int, step: Spot, fate: Fate, trail: Trail, month: Month) -> Bool {
  trail.turns_at(hairpin) and match fate {
    :bypassed => share_a_shortcut(hairpin, step.row, month) and every other: Int {
      if trail.turns_at(other) and share_a_shortcut(other, step.row, month) {
        is_no_further(hairpin, other, step.row)
      }
    }
    :buried => {
      pile = month.rockfall.stones.filter(stone => not stone.has_fallen and stone.end() == step)
      pile.size >= 2 and every other: Int {
        if trail.turns_at(other) { is_no_further(hairpin, other, pile[1].path[0].row) }
      }
    }
    :washed_out => every other: Int {
      if trail.turns_at(other) {
        if hairpin > step.row { not (step.row < other < hairpin) } else { other <= hairpin }
      }
    }
    :in_use => false
  }
}

spec fn share_a_shortcut(row: Int, other: Int, month: Month) -> Bool {
  any walk in month.walks {
    any cut in walk.taken { cut.from < min(row, other) and max(row, other) < cut.to }
  }
}

// Of two rows that are equally far from the target, the lower counts as nearer.
spec fn is_no_further(row: Int, other: Int, target: Int) -> Bool {
  (gap, other_gap) = ((row - target).abs(), (other - target).abs())
  gap < other_gap or (gap == other_gap and row <= other)
}

// Lists a finished trail's bends from the bottom up, as the season's last month left them.
pub fn bends_of(trail: Trail, month: Month) -> List<Bend> {
  claim result.map(bend => bend.row) == trail.hairpin_rows()

  // Every lost step is charged to exactly one bend, and no other step to any.
  claim every row, step in trail.steps {
    result.sum(bend => bend.losses.count(loss => loss.row == row))
      == Int(fate_of(step, month) != :in_use)
  }

  // So the bends add up to the report's counts.
  claim every fate: Fate {
    fate == :in_use or result.sum(bend => bend.steps(fate)) == Score(trail, month).steps(fate)
  }

  claim every bend in result {
    every loss in bend.losses {
      0 <= loss.row < trail.steps.size
        and loss.fate == fate_of(trail.steps[loss.row], month)
        and is_to_blame(bend.row, trail.steps[loss.row], loss.fate, trail, month)
    }
  }

  hairpins = trail.hairpin_rows()
  fates = Score(trail, month).fates
  var bends = hairpins.map(row => Bend { row, losses: [] })
  for row, step in trail.steps {
    invariant bends.size == hairpins.size and every i, bend in bends { bend.row == hairpins[i] }
    invariant every other in 0..trail.steps.size {
      bends.sum(bend => bend.losses.count(loss => loss.row == other))
        == Int(other < row and fates[other] != :in_use)
    }

    invariant every fate: Fate {
      fate == :in_use
        or bends.sum(bend => bend.steps(fate)) == fates[..row].count(other => other == fate)
    }

    invariant every bend in bends {
      every loss in bend.losses {
        0 <= loss.row < row
          and loss.fate == fates[loss.row]
          and is_to_blame(bend.row, trail.steps[loss.row], loss.fate, trail, month)
      }
    }

    fate = fates[row]
    if fate == :in_use { continue }
    position = hairpins.find(culprit(trail, step, fate, month)) else panic("that's no hairpin")
    spec before = bends
    bends[position].losses.push(Loss { row, fate })
    prove every kind: Fate {
      bends.sum(bend => bend.steps(kind))
        == before.sum(bend => bend.steps(kind)) + Int(kind == fate)
    }
  }

  bends
}

// There's always a hairpin to charge, since no trail gets to the summit in a straight line, and no
// shortcut can skip a straight stretch.
pub proof fn a_finished_trail_has_a_bend(trail: Trail) {
  require trail.is_finished()

  claim any row in 0..trail.steps.size { trail.turns_at(row) }
}

pub proof fn a_bypassed_step_has_a_bend(trail: Trail, month: Month, step: Spot) {
  require month.walks.size > 0, every walk in month.walks { walk.is_accounted_for(trail) }
  require trail.has(step), fate_of(step, month) == :bypassed

  claim any row in 0..trail.steps.size {
    trail.turns_at(row) and share_a_shortcut(row, step.row, month)
  }

  if month.walks.first_where(walk => walk.path[step.row] != step) is some(walk) {
    if walk.taken.first_where(cut => cut.from < step.row < cut.to) is some(cut) {
      a_shortcut_skips_a_bend(trail, cut)
    }
  }
}

proof fn a_shortcut_skips_a_bend(trail: Trail, cut: Shortcut) {
  require cut.fits(trail), cut.from + 1 < cut.to

  claim any row in cut.from + 1..cut.to { trail.turns_at(row) }

  is_straight_without_hairpins(trail, cut.from, cut.to)
  prove every i in 1..cut.path.size { (cut.path[i].column - cut.path[1].column).abs() <= i - 1 }
}

proof fn is_straight_without_hairpins(trail: Trail, from: Int, to: Int) {
  require 0 <= from < to < trail.steps.size

  claim if every row in from + 1..to { not trail.turns_at(row) } {
    every row in from..=to {
      trail.steps[row].column - trail.steps[from].column
        == if trail.steps[from + 1].column > trail.steps[from].column {
          row - from
        } else {
          from - row
        }
    }
  }

  if to > from + 1 { is_straight_without_hairpins(trail, from, to - 1) }
}

// Returns the row of the hairpin that a lost step is charged to.
fn culprit(trail: Trail, step: Spot, fate: Fate, month: Month) -> Int {
  claim is_to_blame(result, step, fate, trail, month)

  hairpins = trail.hairpin_rows()
  match fate {
    :bypassed => nearest(hairpins.filter(row => is_skipped_with(row, step.row, month)), step.row)
    :buried => {
      pile = month.rockfall.stones.filter(stone => not stone.has_fallen and stone.end() == step)
      nearest(hairpins, pile[1].path[0].row)
    }
    :washed_out => hairpins.first_where(row => row > step.row) else hairpins[hairpins.size - 1]
    :in_use => panic("a step that's in use isn't charged")
  }
}

// Whether one shortcut that was taken this month skipped both rows.
fn is_skipped_with(row: Int, other: Int, month: Month) -> Bool {
  month.walks.any(
    walk => walk.taken.any(cut => cut.from < row < cut.to and cut.from < other < cut.to)
  )
}

// The lower hairpin wins a tie.
fn nearest(hairpins: [Int], target: Int) -> Int {
  hairpins.min_by(row => ((row - target).abs(), row)) else panic("there's no hairpin to charge")
}

// Returns the position of the bend that cost the most steps, or of the lowest of those.
pub fn costliest(bends: [Bend]) -> Int {
  require not bends.is_empty()
  claim 0 <= result < bends.size
  claim every position, bend in bends {
    bend.losses.size <= bends[result].losses.size
      and if position < result { bend.losses.size < bends[result].losses.size }
  }

  var worst = 0
  for position, bend in bends {
    if bend.losses.size > bends[worst].losses.size { worst = position }
  }

  worst
}

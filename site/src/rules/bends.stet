// Which of a trail's hairpins is to blame for each step that the season cost it.
import ./grid { Spot }
import ./month { Month }
import ./score { Fate, fate_of }
import ./trail { Trail }

// A step that's no longer in use.
pub data Loss { row: Int, fate: Fate }

// A hairpin, with the steps that are charged to it.
pub data Bend { row: Int, losses: List<Loss> }

pub fn Bend.steps(self, fate: Fate) -> Int { @losses.count(loss => loss.fate == fate) }

// Lists a finished trail's bends from the bottom up, as the season's last month left them.
pub fn bends_of(trail: Trail, month: Month) -> List<Bend> {
  hairpins = trail.hairpin_rows()
  var bends = hairpins.map(row => Bend { row, losses: [] })
  for row, step in trail.steps {
    fate = fate_of(step, month)
    if fate == :in_use { continue }
    number = hairpins.find(culprit(hairpins, step, fate, month)) else panic("that's no hairpin")
    bends[number].losses.push(Loss { row, fate })
  }

  bends
}

// Returns the row of the hairpin that a lost step is charged to.
fn culprit(hairpins: [Int], step: Spot, fate: Fate, month: Month) -> Int {
  match fate {
    :bypassed => nearest(hairpins.filter(row => is_skipped_with(row, step.row, month)), step.row)
    :buried => {
      pile = month.rockfall.stones.filter(stone => not stone.has_fallen and stone.end() == step)
      nearest(hairpins, pile[1].path[0].row)
    }
    :washed_out => hairpins.first_where(row => row > step.row) else hairpins[hairpins.size - 1]
    :in_use => panic("a step that's in use isn't charged")
  }
}

// Whether one shortcut that was taken this month skipped both rows.
fn is_skipped_with(row: Int, other: Int, month: Month) -> Bool {
  month.walks.any(
    walk => walk.taken.any(cut => cut.from < row < cut.to and cut.from < other < cut.to)
  )
}

// The lower hairpin wins a tie.
fn nearest(hairpins: [Int], target: Int) -> Int {
  hairpins.min_by(row => ((row - target).abs(), row)) else panic("there's no hairpin to charge")
}

// Returns the position of the bend that cost the most steps, or of the lowest of those.
pub fn costliest(bends: [Bend]) -> Int {
  var worst = 0
  for position, bend in bends {
    if bend.losses.size > bends[worst].losses.size { worst = position }
  }

  worst
}

// How much of the trail is still in use when the season ends.
import ./effort { is_buried }
import ./grid { Spot }
import ./hikers { Kind }
import ./month { Month }
import ./season { Season }
import ./stones { Rockfall }
import ./trail { Trail }

pub table Fate | label: Str {
  in_use       | "In use"
  bypassed     | "Bypassed"
  buried       | "Buried"
  washed_out   | "Washed out"
}

// A step is in use if it's sound, and most of the month's hikers walked on it.
pub fn fate_of(step: Spot, month: Month) -> Fate {
  spec has_rubble = month.rockfall.resting_at(step) >= 2
  spec is_sound = not has_rubble and not month.ground.at(step).is_washed_out
  spec on_it = month.walks.count(walk => step.row < walk.path.size and walk.path[step.row] == step)
  claim (result == :in_use) == (is_sound and on_it > month.walks.size - on_it)
  claim (result == :buried) == has_rubble
  claim (result is :in_use | :bypassed) == is_sound

  if is_buried(month.rockfall, step) { return :buried }
  if month.ground.at(step).is_washed_out { return :washed_out }
  walkers = month.walks.count(walk => walk.path[step.row] == step)
  if walkers * 2 > month.walks.size { :in_use } else { :bypassed }
}

pub type Percent = Int where 0 <= it <= 100

// The fate of each step of the trail.
pub type Score { pub readonly fates: List<Fate> }
  claim @fates.size > 0

pub fn Score.new(trail: Trail, month: Month) -> Score {
  claim result.fates.size == trail.steps.size
  claim every row, step in trail.steps { result.fates[row] == fate_of(step, month) }

  Score { fates: trail.steps.map(step => fate_of(step, month)) }
}

// Before any hikers have come, all of the trail counts but what's buried.
pub fn Score.at_opening(trail: Trail, rockfall: Rockfall) -> Score {
  claim result.fates.size == trail.steps.size
  claim every row, step in trail.steps {
    result.fates[row] == if rockfall.resting_at(step) >= 2 { Fate.buried } else { Fate.in_use }
  }

  Score {
    fates: trail.steps.map(step => if is_buried(rockfall, step) {
      Fate.buried
    } else {
      Fate.in_use
    }),
  }
}

pub fn Score.steps(self, fate: Fate) -> Int { @fates.count(other => other == fate) }

// This is rounded down, so only a trail that's wholly in use scores 100.
pub fn Score.percent(self) -> Percent {
  claim result * @fates.size
    <= 100 * @fates.count(fate => fate == :in_use)
    < (result + 1) * @fates.size
  claim (result == 100) == @fates.all(fate => fate == :in_use)

  100 * @steps(:in_use) / @fates.size
}

pub type Harm = own_stones | shortcuts

// Which cost the trail more steps. All that's lost after opening day is down to shortcuts, since
// their gullies cause the washouts and shed the storms' stones.
pub fn worst_harm(opening: Score, closing: Score) -> Harm {
  lost_later = opening.steps(:in_use) - closing.steps(:in_use)
  if opening.steps(:buried) > lost_later { :own_stones } else { :shortcuts }
}

// The scores that earn one, two and three stars.
pub const star_scores: List<Int> = [55, 65, 80]

pub fn stars_for(percent: Percent) -> Int { star_scores.count(least => percent >= least) }

// How many corners a hiker of this kind cut on the way up, on average.
pub fn corners_cut(season: Season, kind: Kind) -> F64 {
  walks = season.months.flat_map(month => month.walks.filter(walk => walk.hiker.kind == kind))
  F64(walks.sum(walk => walk.taken.size)) / F64(walks.size)
}

// A summer of hikers on the finished trail, with a storm at the end of each month.
import random { Rng }
import ./climb { Climb }
import ./grid { Spot }
import ./ground { Ground }
import ./hikers { Hiker, Kind }
import ./month { Month, pass_month, stays_on_mountain }
import ./stones { Rockfall }
import ./trail { Trail }

pub const month_names: List<Text> = ["June", "July", "August", "September"]

pub type Season { pub readonly trail: Trail, pub readonly months: List<Month> }
  claim @months.size == month_names.size
  // No hiker ever steps off the mountain.
  claim every month in @months { stays_on_mountain(month.walks) }

// The same hikers come whatever trail was built, so that two tries can be compared.
pub fn Season.new(climb: Climb, seed: u64) -> Season {
  claim result.trail == climb.trail

  // Each month keeps the rules, starting from what the crew or the month before it left.
  claim result.months[0].follows(climb.ground, climb.rockfall, climb.trail)
  claim every i in 1..result.months.size {
    before = result.months[i - 1]
    result.months[i].follows(before.ground, before.rockfall, climb.trail)
  }

  // None of the crew's stones is ever lost or moved, and no stone is ever off the mountain.
  claim every month in result.months { keeps_stones(month.rockfall, climb) }

  // Nothing reshapes the mountain, and no rain cuts into the trail itself.
  claim every month in result.months { keeps_shape(month.ground, climb) }

  var ground = climb.ground, rockfall = climb.rockfall
  var crowd = random.stream(seed, 1), weather = random.stream(seed, 2)
  var months = List<Month>()
  for _ in 0..month_names.size {
    invariant keeps_stones(rockfall, climb) and keeps_shape(ground, climb)
    invariant if months.size > 0 { months[0].follows(climb.ground, climb.rockfall, climb.trail) }
    invariant every i in 1..months.size {
      months[i].follows(months[i - 1].ground, months[i - 1].rockfall, climb.trail)
    }

    invariant if months.last() is some(last) {
      ground == last.ground and rockfall == last.rockfall
    } else {
      ground == climb.ground and rockfall == climb.rockfall
    }

    months.push(
      pass_month(edit ground, edit rockfall, climb.trail, gather_party(edit crowd), edit weather)
    )
  }

  Season { trail: climb.trail, months }
}

// So a reworked trail has the season, and with it the score, of the same trail dug in one go.
pub proof fn same_trail_same_season(one: Climb, other: Climb, untouched: Ground, seed: u64) {
  require one.began_on(untouched, seed), other.began_on(untouched, seed), one.trail == other.trail

  claim Season(one, seed) == Season(other, seed)
}

spec fn keeps_stones(rockfall: Rockfall, climb: Climb) -> Bool {
  climb.rockfall.stones.size <= rockfall.stones.size
    and rockfall.stones[..climb.rockfall.stones.size] == climb.rockfall.stones
    and every stone in rockfall.stones {
      every spot in stone.path { climb.ground.at(spot).cover != :sky }
    }
}

spec fn keeps_shape(ground: Ground, climb: Climb) -> Bool {
  ground.is_same_mountain(climb.ground) and every spot: Spot {
    patch = ground.at(spot)
    patch.is_trail == climb.trail.has(spot)
      and if patch.is_trail { patch.footfalls == 0 and patch.gully == 0 }
  }
}

pub fn Season.last_month(self) -> read Month { @months[@months.size - 1] }

fn gather_party(edit rng: Rng) -> List<Hiker> {
  claim result.size == 25 and every hiker in result { hiker.minds_both() }

  var party = List<Hiker>()
  for kind in Kind.all {
    for _ in 0..kind.per_month { party.push(Hiker(kind, edit rng)) }
  }

  rng.shuffle(edit party)
  party
}

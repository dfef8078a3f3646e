// A summer of hikers on the finished trail, with a storm at the end of each month.
import random { Rng }
import ./climb { Climb }
import ./effort { effort_of }
import ./ground { Ground }
import ./hikers { Hiker, Kind, Walk }
import ./rain
import ./shortcuts { find_shortcuts }
import ./stones { Rockfall }
import ./trail { Trail }

pub const month_names: List<Text> = ["June", "July", "August", "September"]

// The ground and the rockfall are as the month's storm left them.
pub data Month { walks: List<Walk>, ground: Ground, rockfall: Rockfall }

pub type Season { pub readonly trail: Trail, pub readonly months: List<Month> }
  claim @months.size == month_names.size

// The same hikers come whatever trail was built, so that two tries can be compared.
pub fn Season.new(climb: Climb, seed: u64) -> Season {
  var ground = climb.ground, rockfall = climb.rockfall
  var crowd = random.stream(seed, 1), weather = random.stream(seed, 2)
  var months = List<Month>()
  for _ in 0..month_names.size {
    walks = hike(ground, rockfall, climb.trail, gather_party(edit crowd))
    for walk in walks {
      for spot in walk.path { ground.trample(spot) }
    }

    rain.storm(edit ground, edit rockfall, edit weather)
    months.push(Month { walks, ground, rockfall })
  }

  Season { trail: climb.trail, months }
}

pub fn Season.last_month(self) -> read Month { @months[@months.size - 1] }

fn gather_party(edit rng: Rng) -> List<Hiker> {
  var party = List<Hiker>()
  for kind in Kind.all {
    for _ in 0..kind.per_month { party.push(Hiker(kind, edit rng)) }
  }

  rng.shuffle(edit party)
  party
}

// Every walk of the season is made here.
fn hike(ground: Ground, rockfall: Rockfall, trail: Trail, party: [Hiker]) -> List<Walk> {
  claim result.size == party.size

  // A hiker is only ever off the trail on a shortcut, which costs less by their own measure than
  // the stretch of trail that it skips.
  claim every i, walk in result {
    walk.hiker == party[i] and walk.is_accounted_for(trail) and every cut in walk.taken {
      cut.fits(trail)
        and walk.hiker.cost(effort_of(ground, rockfall, cut.path))
          < walk.hiker.cost(effort_of(ground, rockfall, trail.steps[cut.from..=cut.to]))
    }
  }

  shortcuts = find_shortcuts(ground, rockfall, trail)
  party.map(hiker => hiker.walk(trail, shortcuts))
}

// The state of the mountain on one day, which is all that a map of it needs.
import ./climb { Climb }
import ./grid { Spot }
import ./ground { Ground }
import ./score { Score }
import ./season { Season }
import ./stones { Rockfall }
import ./trail { Trail }

// A shortcut, and how many hikers have taken it.
pub data Track { path: List<Spot>, hikers: Int }

pub data Survey {
  trail: Trail,
  ground: Ground,
  rockfall: Rockfall,
  score: Score,
  tracks: List<Track>,
}

spec fn Survey.is_of(self, trail: Trail, ground: Ground, rockfall: Rockfall) -> Bool {
  @trail == trail and @ground == ground and @rockfall == rockfall
}

// Returns a survey for the day that the trail opens, and then one for the end of each month.
pub fn surveys_of(climb: Climb, season: Season) -> List<Survey> {
  claim result.size == season.months.size + 1

  // The first is of what the crew left, and each of the others is of what its own month left.
  claim result[0].is_of(season.trail, climb.ground, climb.rockfall)
    and result[0].score == Score.at_opening(season.trail, climb.rockfall)
    and result[0].tracks.is_empty()
  claim every i, month in season.months {
    result[i + 1].is_of(season.trail, month.ground, month.rockfall)
      and result[i + 1].score == Score(season.trail, month)
  }

  trail = season.trail
  opening = Survey {
    trail,
    ground: climb.ground,
    rockfall: climb.rockfall,
    score: Score.at_opening(trail, climb.rockfall),
    tracks: [],
  }

  var surveys: List<Survey> = [opening]
  var tracks = Map<(Int, Int), Track>()
  for month in season.months {
    for cut in month.walks.flat_map(walk => walk.taken) {
      tracks.get_or_insert((cut.from, cut.to), Track { path: cut.path, hikers: 0 }).hikers += 1
    }

    surveys.push(Survey {
      trail,
      ground: month.ground,
      rockfall: month.rockfall,
      score: Score(trail, month),
      tracks: tracks.values(),
    })
  }

  surveys
}

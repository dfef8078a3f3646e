import ./peaks { Peak }
import ./slopes { climb_of }

test "the surveys begin with an untrodden trail, and gather every shortcut that's taken" {
  climb = climb_of(:cinder, [])
  season = Season(climb, Peak.cinder.seed)
  surveys = surveys_of(climb, season)
  expect surveys[0].tracks.is_empty() and surveys[0].rockfall == climb.rockfall
  expect surveys[0].score.steps(:buried)
    == climb.trail.steps.count(step => climb.rockfall.pile_at(step) >= 2)
  expect surveys[0].score.steps(:buried) + surveys[0].score.steps(:in_use) == 156

  for months in 1..=4 {
    taken = season.months[..months].sum(month => month.walks.sum(walk => walk.taken.size))
    expect surveys[months].tracks.sum(track => track.hikers) == taken
  }
}

test "each track on the last map is a line that just that many hikers took" {
  climb = climb_of(:cinder, [])
  season = Season(climb, Peak.cinder.seed)
  taken = season.months.flat_map(month => month.walks.flat_map(walk => walk.taken))
  tracks = surveys_of(climb, season)[4].tracks
  expect tracks.size > 1
  for track in tracks {
    expect track.hikers == taken.count(cut => cut.path == track.path)
  }
}

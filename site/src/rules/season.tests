import ./grid { all_spots }
import ./peaks { Peak }
import ./slopes { season_on, zigzag }

test "the same 25 hikers come in a month, whatever trail was built" {
  parties = [zigzag(3), zigzag(20)].map(presses => {
    season_on(:larch, presses).last_month().walks.map(walk => walk.hiker)
  })

  expect parties[0] == parties[1] and parties[0].size == 25
}

test "the ground is trampled just where hikers left the trail, and only that is gullied" {
  season = season_on(each(Peak.all), [])
  ground = season.last_month().ground
  strays = season.months
    .flat_map(month => month.walks.flat_map(walk => walk.path))
    .filter(spot => season.trail.steps[spot.row] != spot)
  trampled = Set.of(strays)
  expect all_spots().sum(spot => ground.at(spot).footfalls) == strays.size
  expect all_spots().all(spot => ground.at(spot).gully == 0 or trampled.has(spot))
  expect all_spots().any(spot => ground.at(spot).gully >= rain.real_gully)
}

test "a season loses none of the crew's stones" {
  climb = slopes.climbed(Climb(Peak.cinder.ground(), 1), [])
  stones = Season(climb, 1).last_month().rockfall.stones
  expect stones.size > climb.rockfall.dislodged()
  expect stones[..climb.rockfall.dislodged()] == climb.rockfall.stones
}

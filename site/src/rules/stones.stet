// How a loose stone rolls, and where all of them have ended up.
import random { Rng }
import ./grid { Spot, cell_count }
import ./ground { Ground }

// A stone's path runs from where it was dislodged to the last spot that it touched.
pub type Stone { pub readonly path: List<Spot>, pub readonly has_fallen: Bool }
  claim @path.size > 0
  claim every i in 1..@path.size { @path[i].is_just_below(@path[i - 1]) }
  // Only a stone that has reached the bottom row can fall off.
  claim if @has_fallen { @path[@path.size - 1].row == 0 }

pub fn Stone.end(self) -> Spot { @path[@path.size - 1] }

// Whether a stone could go from one spot to the other without rising, or leaving the mountain.
spec fn is_way_down(ground: Ground, from: Spot, to: Spot) -> Bool {
  to.is_just_below(from)
    and ground.at(to).cover != :sky
    and ground.at(to).level - ground.at(to).gully <= ground.at(from).level - ground.at(from).gully
}

// Whether the path starts on the mountain, stays on it, and never goes uphill. It has to go at
// least a row, if there's any way down.
pub spec fn goes_down(ground: Ground, path: [Spot]) -> Bool {
  path.size > 0
    and ground.at(path[0]).cover != :sky
    and (path.size > 1 or every to: Spot { not is_way_down(ground, path[0], to) })
    and every i in 1..path.size { is_way_down(ground, path[i - 1], path[i]) }
}

// A stone gains speed by how far it drops, loses some to the ground, and stops when it has none.
fn roll(ground: Ground, from: Spot, edit rng: Rng) -> Stone {
  proved require ground.at(from).cover != :sky
  claim result.path[0] == from and goes_down(ground, result.path)
  claim terminates

  var path: List<Spot> = [from]
  var here = from
  var speed = rng.between(150, 600)
  while speed > 0 {
    invariant path.size > 0 and path[0] == from and path[path.size - 1] == here

    if here.row == 0 { return Stone { path, has_fallen: true } }
    next = bounce(ground, here, edit rng) else break
    speed += drop(ground, here, next) - ground.at(next).drag() * rng.between(50, 150) / 100
    path.push(next)
    here = next
  }

  Stone { path, has_fallen: false }
}

// Picks the next spot from those that are no higher. It's usually the steepest way down.
fn bounce(ground: Ground, from: Spot, edit rng: Rng) -> Spot? {
  claim match result {
    some(to) => is_way_down(ground, from, to)
    none => every to: Spot { not is_way_down(ground, from, to) }
  }

  ways = from.below().filter(to => ground.at(to).cover != :sky and drop(ground, from, to) >= 0)
  if rng.chance(0.2) { return rng.choice(ways) }
  ways.max_by(to => drop(ground, from, to) * 100 / grid.run_between(from, to))
}

fn drop(ground: Ground, from: Spot, to: Spot) -> Int {
  ground.at(from).height() - ground.at(to).height()
}

// Every stone that has been dislodged, in order, with a count of those that rest in each cell.
pub type Rockfall {
  pub readonly stones: List<Stone> = [],
  pub readonly fallen: Int = 0,
  piles: List<Int> = List.filled(cell_count, 0),
}
  claim @piles.size == cell_count
  // Every dislodged stone is counted once, as resting on the slope or as fallen off the bottom.
  claim @stones.size == @piles.sum() + @fallen
  claim @fallen == @stones.count(stone => stone.has_fallen)
  claim every cell in 0..cell_count {
    @piles[cell] == @stones.count(stone => not stone.has_fallen and stone.end().index() == cell)
  }

pub fn Rockfall.new() -> Rockfall { Rockfall {} }

pub fn Rockfall.dislodged(self) -> Int { @stones.size }

pub fn Rockfall.resting(self) -> Int {
  claim result + @fallen == @dislodged()

  @piles.sum()
}

pub fn Rockfall.pile_at(self, spot: Spot) -> Int {
  claim result == @resting_at(spot)

  @piles[spot.index()]
}

// How many stones stopped at this spot, going by their paths and not by the piles.
pub spec fn Rockfall.resting_at(self, spot: Spot) -> Int {
  @stones.count(stone => not stone.has_fallen and stone.path[stone.path.size - 1] == spot)
}

// Whether it has all of the earlier stones, just as they were, and any others went down this
// ground.
pub spec fn Rockfall.adds_to(self, earlier: Rockfall, ground: Ground) -> Bool {
  earlier.stones.size <= @stones.size
    and @stones[..earlier.stones.size] == earlier.stones
    and every i in earlier.stones.size..@stones.size { goes_down(ground, @stones[i].path) }
}

// This is the only way for a stone to move.
pub fn Rockfall.dislodge(edit self, ground: Ground, from: Spot, edit rng: Rng) {
  proved require ground.at(from).cover != :sky
  spec added = old @stones.size
  claim @stones.size == added + 1 and @adds_to(old self, ground)
  claim @stones[added].path[0] == from

  stone = roll(ground, from, edit rng)
  if stone.has_fallen { @fallen += 1 } else { @piles[stone.end().index()] += 1 }
  @stones.push(stone)
}

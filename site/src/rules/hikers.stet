// Who comes up the trail, and when they leave it.
import random { Rng }
import ./effort { Effort }
import ./grid { Spot, is_unbroken_climb }
import ./shortcuts { Shortcut }
import ./trail { Trail }

// Haste is how much someone minds distance, and caution is how much they mind steepness. Scruple is
// how much a shortcut has to save before they'll step off the trail for it.
pub table Kind | label: Str     | per_month: Int | haste: Int | caution: Int | scruple: Int {
  runner       | "Fell runners" | 4              | 12         | 15           | 36_000
  day_hiker    | "Day hikers"   | 10             | 10         | 30           | 33_000
  backpacker   | "Backpackers"  | 7              | 10         | 50           | 28_000
  stroller     | "Strollers"    | 4              | 8          | 75           | 16_000
}

pub data Hiker { kind: Kind, haste: Int, caution: Int, scruple: Size }

// Whether both distance and steepness count against a path, in this hiker's measure.
pub spec fn Hiker.minds_both(self) -> Bool { @haste > 0 and @caution > 0 }

// No two hikers are quite alike.
pub fn Hiker.new(kind: Kind, edit rng: Rng) -> Hiker {
  claim result.kind == kind and result.minds_both()

  Hiker {
    kind,
    haste: kind.haste * rng.between(80, 120),
    caution: kind.caution * rng.between(80, 120),
    scruple: kind.scruple * rng.between(70, 130),
  }
}

// This is the hiker's own measure of a path.
pub fn Hiker.cost(self, effort: Effort) -> Int {
  @haste * effort.distance + @caution * effort.steepness
}

fn Hiker.saving(self, shortcut: Shortcut) -> Int {
  claim result
    == @haste * (shortcut.by_trail.distance - shortcut.scramble.distance)
      + @caution * (shortcut.by_trail.steepness - shortcut.scramble.steepness)

  @cost(shortcut.by_trail) - @cost(shortcut.scramble)
}

// `path` is where the hiker was in each row.
pub data Walk { hiker: Hiker, path: List<Spot>, taken: List<Shortcut> }

// Whether the hiker walked the whole of each shortcut that they took, one after another, and kept
// to the trail everywhere else.
pub spec fn Walk.is_accounted_for(self, trail: Trail) -> Bool {
  @path.size == trail.steps.size and follows(@path, @taken, trail)
}

// The same, for a path that may not have reached the summit yet.
spec fn follows(path: [Spot], taken: [Shortcut], trail: Trail) -> Bool {
  0 < path.size <= trail.steps.size
    and (every cut in taken {
      cut.fits(trail) and cut.to < path.size and path[cut.from..=cut.to] == cut.path
    })
    and (every i in 1..taken.size { taken[i - 1].to <= taken[i].from })
    and every row, spot in path {
      spot == trail.steps[row] or any cut in taken { cut.from < row < cut.to }
    }
}

// Whether the hiker had good reason if they didn't take this shortcut: it wasn't worth it, they
// were partway along another as they passed its start, or they took one from there that's as good.
pub spec fn Hiker.has_weighed(self, cut: Shortcut, taken: [Shortcut]) -> Bool {
  @saving(cut) <= @scruple or any other in taken {
    other.from < cut.from < other.to or (other.from == cut.from and @saving(other) >= @saving(cut))
  }
}

// At each step, the hiker takes the shortcut from there that saves the most, if it's worth it.
pub fn Hiker.walk(self, trail: Trail, shortcuts: [Shortcut]) -> Walk {
  proved require every cut in shortcuts { cut.fits(trail) }
  claim result.hiker == self and result.is_accounted_for(trail)
  claim every cut in result.taken {
    shortcuts.has(cut) and @cost(cut.scramble) + @scruple < @cost(cut.by_trail)
  }

  claim every cut in shortcuts { @has_weighed(cut, result.taken) }

  // Nobody jumps, or fails to reach the summit.
  claim is_unbroken_climb(result.path) and every row, spot in result.path { spot.row == row }
  claim result.path[0] == trail.steps[0] and result.path.last() == trail.end()
  claim terminates

  tempting = shortcuts.filter(cut => @saving(cut) > @scruple)
  var path: List<Spot> = [trail.steps[0]]
  var taken = List<Shortcut>()
  while path.size < trail.steps.size {
    decreases trail.steps.size - path.size
    invariant follows(path, taken, trail) and is_unbroken_climb(path)
    invariant path[0] == trail.steps[0] and path[path.size - 1] == trail.steps[path.size - 1]
    invariant every cut in tempting { cut.from >= path.size - 1 or @has_weighed(cut, taken) }

    row = path.size - 1
    if tempting.filter(cut => cut.from == row).max_by(cut => @saving(cut)) is some(best) {
      path.extend(best.path[1..])
      taken.push(best)
    } else {
      path.push(trail.steps[row + 1])
    }
  }

  Walk { hiker: self, path, taken }
}

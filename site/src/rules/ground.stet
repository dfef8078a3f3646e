// What the mountainside is made of.
import ./grid { Spot, cell_count }

// Roughness is how far a meter feels to a hiker, as a percentage of a meter of good trail.
// Looseness is how many stones a hairpin digs out, and drag is how much speed a rolling stone loses
// in a row.
pub table Cover | roughness: Int | looseness: Int | drag: Int {
  meadow        | 140            | 5              | 125
  scree         | 200            | 14             | 75
  forest        | 620            | 3              | 420
  crag          | 1100           | 8              | 50
  sky           | 100_000        | 0              | 0
}

pub data Patch {
  cover: Cover,
  // This is in centimeters above the valley, before any rain.
  level: Int,
  is_trail: Bool = false,
  // How many hikers have crossed it, if it's off the trail.
  footfalls: Size = 0,
  // How many centimeters of it the rain has carried away.
  gully: Size = 0,
  is_washed_out: Bool = false,
}

pub fn Patch.height(self) -> Int { @level - @gully }

// A trail is a level shelf, so it tends to catch whatever rolls onto it.
const trail_drag = 560

pub fn Patch.drag(self) -> Int {
  if @is_trail { trail_drag } else { @cover.drag }
}

pub type Ground { patches: List<Patch> }
  claim @patches.size == cell_count

pub fn Ground.new(patch_at: fn(Spot) -> Patch) -> Ground {
  claim every spot: Spot { result.at(spot) == patch_at(spot) }

  Ground { patches: grid.all_spots().map(spot => patch_at(spot)) }
}

pub fn Ground.at(self, spot: Spot) -> Patch { @patches[spot.index()] }

// Whether nobody has dug it or walked on it yet, and no rain has cut it.
pub spec fn Ground.is_untouched(self) -> Bool {
  every spot: Spot {
    @at(spot) == Patch { cover: @at(spot).cover, level: @at(spot).level }
  }
}

// Whether it has the same cover and, before any rain, the same shape.
pub spec fn Ground.is_same_mountain(self, other: Ground) -> Bool {
  every spot: Spot {
    @at(spot).cover == other.at(spot).cover and @at(spot).level == other.at(spot).level
  }
}

pub fn Ground.dig(edit self, spot: Spot) { @patches[spot.index()].is_trail = true }

pub fn Ground.trample(edit self, spot: Spot) {
  edit patch = @patches[spot.index()]
  if not patch.is_trail { patch.footfalls += 1 }
}

pub fn Ground.erode(edit self, spot: Spot, depth: Int) {
  // Rain only cuts where hikers have broken the ground, and never builds it up.
  proved require @at(spot).footfalls > 0 and depth >= 0

  @patches[spot.index()].gully += depth
}

pub fn Ground.wash_out(edit self, spot: Spot) { @patches[spot.index()].is_washed_out = true }

// The mountains that can be climbed. Each one is grown from a seed, so it's the same on every
// visit.
import extra/perlin { Noise }
import ./grid { Column, Row, Spot, columns, rows, top_row }
import ./ground { Cover, Ground, Patch }

// The higher a mountain's number for scree, forest or crag, the more of it there is.
pub table Peak | title: Str        | seed: u64 | scree: F64 | forest: F64 | crag: F64 {
  larch        | "Larch Knob"      | 11        | -0.2       | -0.15       | -0.5
  marmot       | "Marmot Ridge"    | 23        | -0.1       | -0.2        | -0.42
  rattle       | "Old Rattlebones" | 59        | 0.25       | -0.45       | -0.3
  shepherd     | "Shepherd's Fell" | 41        | -0.25      | -0.42       | -0.45
  cinder       | "Cinder Cone"     | 37        | 0.08       | -0.36       | -0.4
}

// After the last mountain comes the first again.
pub fn Peak.next(self) -> Peak { Peak.all[(Int(self) + 1) % Peak.all.size] }

pub const middle_column = columns / 2

// How many columns of mountain there are on each side of the middle. It never drops by more than
// one from a row to the next, so a crew that turns at the edge always has somewhere to go.
pub fn half_width(row: Row) -> Int {
  below_top = top_row - row
  min(2 + below_top / 3, min(8 + below_top / 6, middle_column - 1))
}

pub fn is_on_mountain(column: Int, row: Row) -> Bool {
  (column - middle_column).abs() <= half_width(row)
}

pub fn Peak.ground(self) -> Ground {
  claim result.is_untouched()
  claim every spot: Spot {
    (result.at(spot).cover == :sky) == not is_on_mountain(spot.column, spot.row)
  }

  Ground(spot => Patch { cover: @cover_at(spot), level: @level_at(spot) })
}

// Samples a smooth pattern whose features are about `meters` across. Each layer has its own
// pattern.
fn Peak.noise(self, layer: u64, meters: F64, spot: Spot) -> F64 {
  pattern = Noise { grid_spacing: meters, seed: @seed * 10 + layer, octaves: 2, gain: 0.3 }
  pattern.sample(F64(spot.column) * 6.0, F64(spot.row) * 2.0)
}

// The slope rises a meter in each row, with ribs and hollows on top of that.
fn Peak.level_at(self, spot: Spot) -> Int {
  spot.row * 100 + (@noise(0, 160.0, spot) * 260.0).to_int_clamped(-260, 260)
}

// Trees keep to the lower slopes, and rock to the higher ones.
fn Peak.cover_at(self, spot: Spot) -> Cover {
  if not is_on_mountain(spot.column, spot.row) { return :sky }
  altitude = F64(spot.row) / F64(rows) - 0.5
  if @noise(1, 52.0, spot) < @crag + altitude * 0.3 { return :crag }
  if @noise(2, 62.0, spot) < @forest - altitude * 0.45 { return :forest }
  if @noise(3, 95.0, spot) < @scree + altitude * 0.4 { return :scree }
  :meadow
}

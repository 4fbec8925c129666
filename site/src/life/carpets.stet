// How worn the carpets are. They're mended very slowly, so they show the rounds of the last while.
import shading { Vec2, mix }
import ../rules/ringing { storey_count }
import ./plan { floor_depth, floor_y, house_width, storey_at }

const columns = 320
const rows_per_storey = 19

// The share of its wear that a carpet keeps through one mending.
const kept_by_mending: F32 = 0.997

// `steps` has a row of cells for each strip of floor, from the back of the attic's to the front of
// the cellar's.
pub type Carpets { pub readonly steps: List<F32> }

pub fn Carpets.new() -> Carpets {
  Carpets { steps: List.filled(columns * rows_per_storey * storey_count, 0) }
}

// A mouse that's on the furniture or outdoors wears nothing.
pub fn Carpets.tread(edit self, at: Vec2) {
  (column, row) = cell_of(at)
  if not (0 <= column < F32(columns) and 0 <= row < F32(rows_per_storey)) { return }
  @steps[position(storey_at(at.y), column, row)] += 1
}

pub fn Carpets.mend(edit self) {
  for edit cell in @steps { cell *= kept_by_mending }
}

// The steps taken at a point, blended between the four nearest cells. Shaders call this too.
pub fn steps_at(steps: [F32], at: Vec2) -> F32 {
  (column, row) = cell_of(at)
  (storey, x, y) = (storey_at(at.y), column - 0.5, row - 0.5)
  (across, down) = (shading.fract(x), shading.fract(y))
  back = mix(steps[position(storey, x, y)], steps[position(storey, x + 1, y)], across)
  front = mix(steps[position(storey, x, y + 1)], steps[position(storey, x + 1, y + 1)], across)
  mix(back, front, down)
}

fn cell_of(at: Vec2) -> (F32, F32) {
  depth = (at.y - floor_y(storey_at(at.y), 0)) / floor_depth
  (at.x / house_width * F32(columns), depth * F32(rows_per_storey))
}

fn position(storey: Int, column: F32, row: F32) -> Int {
  (storey * rows_per_storey + row.to_int_clamped(0, rows_per_storey - 1)) * columns
    + column.to_int_clamped(0, columns - 1)
}

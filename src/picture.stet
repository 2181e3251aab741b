// Draws a bottle as if it were cut in half. The glass and the pump are drawn in braille, which has
// two by four dots to a cell, so a dot is about square. The liquid is drawn in blocks.
import extra/tui { Color, Frame, Style }
import ./bottle { Bottle }
import ./pump { Pump }
import ./solid { Solid }
import ./units { in_mm }

const dots_across = 2
const dots_down = 4

pub const amber: Color = :numbered(178)
const glass_color: Color = :cyan
const pump_color: Color = :usual

pub type Side = front | side

// Where a bottle stands on a frame. Its axis is the left edge of the column `axis`, and its base is
// the top edge of the row `table_row`.
pub data Stand { axis: Int, table_row: Int, mm_per_dot: F64 }

// One row of dots. The glass runs from `hollow` to `outer`, counted in dots from the axis, and the
// pump or its tube out to `rod`.
data DotRow { outer: Int, hollow: Int, rod: Int, is_wet: Bool }

// Returns a scale at which so many millimetres fit in so many cells. It comes from a short list, so
// that the picture holds still while a point is moved a little.
pub fn scale_to_fit(width: F64, height: F64, columns: Int, rows: Int) -> F64 {
  across = width / F64(max(columns, 1) * dots_across)
  down = height / F64(max(rows, 1) * dots_down)
  F64(2).pow((max(across, down).log2() * 8.0).ceil() / 8.0)
}

// Returns how many columns it takes to draw this much of a width, on one side of the axis.
pub fn Stand.columns_for(self, half_width: F64) -> Int { @dots(half_width).ceil_div(dots_across) }

// Returns the column of the outermost dot within this half width, on the right of the axis.
pub fn Stand.column_at(self, half_width: F64) -> Int {
  @axis + max(@columns_for(half_width), 1) - 1
}

pub fn Stand.row_at(self, height: F64) -> Int {
  @table_row - max(@dots(height), 1).ceil_div(dots_down)
}

fn Stand.dots(self, length: F64) -> Int {
  (length / @mm_per_dot).round().to_int() else panic("a scale is above zero")
}

// `level` is the height of the liquid, in millimetres.
pub fn draw(
  edit frame: Frame,
  stand: Stand,
  shape: Bottle,
  pump: Pump,
  level: F64,
  seen_from: Side,
) {
  rows = dot_rows(stand, shape, pump, level, seen_from)
  for above_table, cell_rows in rows.chunks(dots_down).list() {
    widest = cell_rows.map(row => row.outer).max() else panic("a chunk isn't empty")
    columns = widest.ceil_div(dots_across)
    for column in -columns..columns {
      (glyph, style) = cell(cell_rows, column)
      frame.put(stand.axis + column, stand.table_row - 1 - above_table, glyph, style)
    }
  }
}

fn dot_rows(stand: Stand, shape: Bottle, pump: Pump, level: F64, seen_from: Side) -> List<DotRow> {
  (envelope, hollow, rods) = (shape.envelope(), shape.hollow(), pump.rods(shape))
  count = stand.dots(in_mm(shape.outside.height()))
  heights = List.filled_by(count, i => (F64(i) + 0.5) * stand.mm_per_dot)
  outer = heights.map(height => stand.dots(half_span(envelope, height, seen_from)))
  List.filled_by(count, i => {
    // However thin a wall is, it's drawn a dot thick, or the bottle would seem to have a hole.
    below = if i == 0 { 0 } else { outer[i - 1] }
    above = outer[min(i + 1, count - 1)]
    widest_hollow = min(outer[i] - 1, min(below, above))

    // So is a thin tube.
    rod = half_span(rods, heights[i], seen_from)
    DotRow {
      outer: outer[i],
      hollow: min(stand.dots(half_span(hollow, heights[i], seen_from)), widest_hollow),
      rod: if rod > 0.0 { max(stand.dots(rod), 1) } else { 0 },
      is_wet: heights[i] <= level,
    }
  })
}

fn half_span(shape: Solid, height: F64, seen_from: Side) -> F64 {
  band = shape.bands.first_where(each => each.bottom <= height <= each.top) else return 0.0
  match seen_from {
    :front => band.half_width_at(height)
    :side => band.cut.half_depth(band.half_width_at(height))
  }
}

// The bits of a braille character's left and right dots, from its bottom row up.
const braille_bits: [[u32; 2]; 4] = [[0x40, 0x80], [0x04, 0x20], [0x02, 0x10], [0x01, 0x08]]
const blocks = [" ", "▂", "▄", "▆", "█"]

// `column` is counted from the axis, and is negative on its left.
fn cell(rows: [DotRow], column: Int) -> (Text, Style) {
  var glass: u32 = 0, rod: u32 = 0, wet_dots = 0, outside_dots = 0
  for up, row in rows {
    for across in 0..dots_across {
      dot = column * dots_across + across
      from_axis = if dot < 0 { -dot - 1 } else { dot }
      if from_axis >= row.outer {
        outside_dots += 1
      } else if from_axis >= row.hollow {
        glass |= braille_bits[up][across]
      } else if from_axis < row.rod {
        rod |= braille_bits[up][across]
      } else if row.is_wet {
        wet_dots += 1
      }
    }
  }

  if glass == 0 and rod == 0 {
    return (blocks[wet_dots / dots_across], Style { color: amber })
  }

  is_mostly_wet = wet_dots >= dots_down and outside_dots == 0
  glyph = Char.of(0x2800 + (glass | rod)) else panic("every pattern of dots is a character")
  color = if glass == 0 { pump_color } else { glass_color }
  ("{glyph}", Style { color, background: if is_mostly_wet { amber } else { :usual } })
}

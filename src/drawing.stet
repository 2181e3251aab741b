// The drawing that the designer works on: the bottle, its points, its fill line and its size.
import extra/tui { Frame, Style }
import ./app { App }
import ./design { Design }
import ./outline { Point }
import ./picture { Stand }
import ./units { in_mm, label_text, length_text }

const faint = Style { dim: true }
const selected = Style { color: :magenta, bold: true, reverse: true }

// The columns that are kept for the fill line's label, and on the right of the front view.
const label_columns = 10
const gap_columns = 6

// An oval's side view is left out if it would make the front view smaller than this share.
const least_front_scale = 0.75

pub fn draw(edit frame: Frame, state: App) {
  (drawn, measured) = (state.design, state.measured)
  (front, side) = stands(frame, drawn)
  level = measured.level(drawn)
  half_width = in_mm(drawn.bottle.outside.widest())
  frame.put(0, front.table_row, "▔".repeat(frame.columns), faint)
  frame.put(0, front.table_row + 1, overall_size(drawn), faint)
  if measured.fill is :reaches(_) {
    label = "{label_text(drawn.label)} ml ".pad_start(label_columns - 1)
    left = front.axis - front.columns_for(half_width) - label_columns
    line = "╌".repeat(max(front.axis - left - label.size, 0))
    frame.put(left, front.row_at(level), label + line, Style { color: picture.amber })
  }

  picture.draw(edit frame, front, drawn.bottle, drawn.pump, level, :front)
  if side is some(stand) {
    picture.draw(edit frame, stand, drawn.bottle, drawn.pump, level, :side)
  }

  if measured.thinnest.is_under(drawn.min_wall) {
    column = front.axis + front.columns_for(half_width) + 1
    frame.put(column, front.row_at(measured.thinnest.height), "◂thin", Style { color: :red })
  }

  if state.focus is :points {
    for point in state.points() { mark(edit frame, front, point, "○", Style { bold: true }) }
    mark(edit frame, front, state.points()[state.index], "◆", selected)
  }
}

fn mark(edit frame: Frame, stand: Stand, point: Point, glyph: Str, style: Style) {
  (column, row) = (stand.column_at(in_mm(point.half_width)), stand.row_at(in_mm(point.height)))
  frame.put(column, row, glyph, style)
}

fn overall_size(drawn: Design) -> Text {
  outside = drawn.bottle.outside
  (width, depth) = (length_text(2 * outside.widest()), length_text(outside.depth()))
  "{width} wide × {depth} deep × {length_text(outside.height())} mm tall"
}

// Returns where the front view goes, and the side view if there's to be one.
fn stands(frame: Frame, drawn: Design) -> (Stand, Stand?) {
  outside = drawn.bottle.outside
  (width, depth) = (in_mm(2 * outside.widest()), in_mm(outside.depth()))
  (columns, rows) = (frame.columns - label_columns - gap_columns, frame.rows - 2)
  height = in_mm(outside.height())
  alone = picture.scale_to_fit(width, height, columns, rows)
  together = picture.scale_to_fit(width + depth, height, columns, rows)
  middle = label_columns + columns / 2
  if outside.section is not :oval or alone / together < least_front_scale {
    return (Stand { axis: middle, table_row: rows, mm_per_dot: alone }, none)
  }

  centred = Stand { axis: middle, table_row: rows, mm_per_dot: together }
  front = Stand { ..centred, axis: middle - centred.columns_for(depth / 2.0) }
  side = Stand { ..centred, axis: middle + centred.columns_for(width / 2.0) + gap_columns - 1 }
  (front, side)
}

// The bottles of the range side by side, all at one scale.
import extra/tui { Frame, Style }
import ./picture { Stand }
import ./range { Member }
import ./units { in_mm, label_text }

// Each bottle gets this many columns besides its own width, so that the labels stay apart.
const spare_columns = 4

// If there are too many to show, it shows those around the selected one.
pub fn draw(edit frame: Frame, members: [Member], selected: Size) {
  count = min(members.size, max(frame.columns / (3 * spare_columns), 1))
  first = (selected - count / 2).clamp(0, members.size - count)
  shown = members[first..first + count]

  widths = shown.map(member => in_mm(2 * member.design.bottle.outside.widest()))
  tallest = shown.map(member => member.design.bottle.outside.height()).max()
    else panic("a range has the design's own size")
  (columns, rows) = (frame.columns - count * (spare_columns + 2), frame.rows - 2)
  scale = picture.scale_to_fit(widths.sum(), in_mm(tallest), columns, rows)
  origin = Stand { axis: 0, table_row: rows, mm_per_dot: scale }
  halves = widths.map(width => origin.columns_for(width / 2.0))
  gap = (frame.columns - 2 * halves.sum()) / count

  frame.put(0, rows, "▔".repeat(frame.columns), Style { dim: true })
  var left = gap / 2
  for i, member in shown {
    stand = Stand { ..origin, axis: left + halves[i] }
    level = member.measured.level(member.design)
    picture.draw(edit frame, stand, member.design.bottle, member.design.pump, level, :front)
    label = "{label_text(member.design.label)} ml"
    frame.put(stand.axis - label.size / 2, rows + 1, label, Style {
      reverse: first + i == selected,
    })

    left += 2 * halves[i] + gap
  }
}

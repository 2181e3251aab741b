// The screen that shows the range.
import extra/term_ui as ui
import extra/tui { Style }
import ./app { Member, RangeScreen }
import ./lineup
import ./readout
import ./units { label_text, length_text, volume_text }

const most_table_rows = 7

table Column | title: Str {
  label      | "Label"
  width      | "Width"
  depth      | "Depth"
  height     | "Height"
  capacity   | "Holds"
  fill_line  | "Fill"
  wall       | "Wall"
  glass      | "Glass g"
  tips       | "Tips at"
}

pub fn show(screen: RangeScreen, own_label: Int) {
  neck = readout.neck_text(screen.members[0].design.bottle.outside.neck)
  ui.panel("Range, in mm and ml. Necks: {neck}", height: :fill, () => {
    ui.canvas((edit frame) => lineup.draw(edit frame, screen.members, screen.selected))
    _ = ui.table_list(
      "sizes",
      Column.all.map(column => ui.TableColumn { title: column.title, align: :right }),
      screen.members.size,
      screen.selected,
      height: :fixed(min(screen.members.size, most_table_rows) + 1),
      (row, column) => cell(screen.members[row], Column.all[column], own_label),
    )
  })
}

fn cell(member: Member, column: Column, own_label: Int) {
  (size, measured) = (member.design, member.measured)
  outside = size.bottle.outside
  text = match column {
    :label => "{if size.label == own_label { "* " } else { "" }}{label_text(size.label)}"
    :width => length_text(2 * outside.widest())
    :depth => length_text(outside.depth())
    :height => length_text(outside.height())
    :capacity => volume_text(measured.capacity)
    :fill_line => if measured.fill is :reaches(line) { line.height.to_fixed(1) } else { "spills" }
    :wall => measured.thinnest.text()
    :glass => measured.glass_weight.to_fixed(1)
    :tips => "{measured.tips_filled.to_fixed(1)}°"
  }

  is_faulty = not readout.cautions(size, measured).is_empty()
  ui.label(text, style: Style { color: if is_faulty { :red } else { :usual } }, align: :right)
}

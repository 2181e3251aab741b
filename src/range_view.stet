// The screen that shows the range.
import extra/term_ui as ui
import extra/tui { Style }
import ./app { RangeScreen }
import ./lineup
import ./range { Member }
import ./range_table { Column }
import ./readout
import ./size_notes

const most_table_rows = 7

pub fn show(screen: RangeScreen, own_label: Int) {
  neck = readout.neck_text(screen.members[0].design.bottle.outside.neck)
  columns = range_table.columns(screen.members[0].design)

  // With a tube's column too, equal shares of 80 would cut the longer figures short.
  width: ui.Length = if columns.has(:tube) { :fit } else { :fill }
  ui.panel("Range, in mm and ml. Necks: {neck}", height: :fill, () => {
    ui.canvas((edit frame) => lineup.draw(edit frame, screen.members, screen.selected))
    _ = ui.table_list(
      "sizes",
      columns.map(column => ui.TableColumn { title: column.title, width, align: :right }),
      screen.members.size,
      screen.selected,
      height: :fixed(min(screen.members.size, most_table_rows) + 1),
      (row, column) => cell(screen.members[row], columns[column], own_label),
    )
  })
}

fn cell(member: Member, column: Column, own_label: Int) {
  is_own = column is :label and member.design.label == own_label
  text = if is_own { "* {column.text(member)}" } else { column.text(member) }
  is_faulty = not size_notes.cautions(member).is_empty()
  ui.label(text, style: Style { color: if is_faulty { :red } else { :usual } }, align: :right)
}

// The columns of a table of the range, on the screen and on the sheet.
import ./design { Design }
import ./range { Member }
import ./units { label_text, length_text, volume_text }

pub table Column | title: Str {
  label          | "Label"
  width          | "Width"
  depth          | "Depth"
  height         | "Height"
  capacity       | "Holds"
  fill_line      | "Fill"
  wall           | "Wall"
  glass          | "Glass g"
  tips           | "Tips at"
  tube           | "Tube"
}

// The tube's is only there while the pump is on.
pub fn columns(drawn: Design) -> List<Column> {
  Column.all.filter(column => column is not :tube or drawn.pump.is_on)
}

pub fn Column.text(self, member: Member) -> Text {
  (outside, measured) = (member.design.bottle.outside, member.measured)
  match self {
    :label => label_text(member.design.label)
    :width => length_text(2 * outside.widest())
    :depth => length_text(outside.depth())
    :height => length_text(outside.height())
    :capacity => volume_text(measured.capacity)
    :fill_line => if measured.fill is :reaches(line) { line.height.to_fixed(1) } else { "spills" }
    :wall => measured.thinnest.text()
    :glass => measured.glass_weight.to_fixed(1)
    :tips => "{measured.tips_filled.to_fixed(1)}°"
    :tube => length_text(member.design.pump.tube_length(member.design.bottle))
  }
}

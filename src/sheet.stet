// The dimensions of the whole range, as plain text to print.
import unicode
import ./bottle { Outside }
import ./design { Design }
import ./outline { Outline }
import ./range { Member }
import ./range_table { Column }
import ./readout
import ./size_notes
import ./units { label_text, length_text }

pub fn text(drawn: Design, is_saved: Bool) -> Text {
  proved require drawn.flaw() is none
  claim is_saved or result.starts_with("Perfume bottle range\nWARNING: This design isn't saved.\n")

  members = range.members(drawn)
  parts = [heading(drawn), summary(members, range_table.columns(drawn))]
    + members.map(member => details(member, drawn))
  warning = if is_saved { "" } else { "WARNING: This design isn't saved.\n" }
  "Perfume bottle range\n{warning}{parts.join("\n")}"
}

fn heading(drawn: Design) -> Text {
  outside = drawn.bottle.outside
  section = match outside.section {
    :round | :square => Text(outside.section.name)
    :oval => "oval, {outside.oval_depth}% as deep as it's wide"
  }

  var lines = """
    Lengths are in mm and volumes in ml. Heights are from the base.
    Cross section: {section}
    Minimum wall: {length_text(drawn.min_wall)}
    Headspace: {drawn.headspace}% of the label

    """
  (pump, cap) = (drawn.pump, drawn.cap)
  if pump.is_on {
    size = "{length_text(pump.width)} wide and {length_text(pump.length)} long"
    lines.add("Pump: {size}, with a tube {length_text(pump.tube_width)} wide\n")
  }

  if cap.weight > 0 {
    lines.add("Cap: {cap.grams()} g and {length_text(cap.height)} tall\n")
  }

  lines
}

fn summary(members: [Member], columns: [Column]) -> Text {
  titles = columns.map(column => Text(column.title))
  aligned([titles] + members.map(member => columns.map(column => column.text(member))))
}

fn details(member: Member, drawn: Design) -> Text {
  size = member.design
  var lines: List<Text> = ["{label_text(size.label)} ml, {size_notes.origin(size, drawn)}"]
  for caution in size_notes.cautions(member) { lines.push("WARNING: {caution}") }
  lines.push("Neck: {readout.neck_text(size.bottle.outside.neck)}")
  for reading in readout.readings(size, member.measured) {
    lines.push("{reading.title}: {reading.value}")
  }

  outside = size.bottle.outside
  outer = point_rows("Outer", outside.outline, outside)
  inner = point_rows("Inner", size.bottle.cavity, outside)
  titles: List<Text> = ["Point", "Height", "Width", "Depth"]
  lines.push(aligned([titles] + outer + inner))
  lines.join("\n")
}

fn point_rows(name: Str, profile: Outline, outside: Outside) -> List<List<Text>> {
  List.filled_by(profile.points.size, i => {
    point = profile.points[i]
    lengths = [point.height, 2 * point.half_width, outside.depth_at(point.half_width)]
    ["{name} {i + 1}"] + lengths.map(length => length_text(length))
  })
}

fn aligned(rows: [List<Text>]) -> Text {
  unicode.format_table(rows, List.filled(rows[0].size, unicode.Align.right))
}

// What's said of one size in the range, on the screen and on the sheet.
import ./design { Design }
import ./fit { shrinks_to_bore }
import ./range { Member }
import ./readout { needs_text }
import ./units { length_text, rounded_up_text }

pub fn origin(size: Design, drawn: Design) -> Str {
  if size.label == drawn.label { "as drawn" } else { "scaled and fitted" }
}

// Returns a sentence for each thing that the design asks of its bottle and doesn't get.
pub fn cautions(member: Member) -> List<Text> {
  spec lack = member.design.needed_capacity() - member.measured.capacity
  claim if lack > 0 {
    result.size > 0 and result[0].starts_with("It's {rounded_up_text(lack)} ml short of ")
  } else if member.is_oversized {
    result.size > 0 and result[0].starts_with("It's {rounded_up_text(-lack)} ml over ")
  }

  (drawn, measured) = (member.design, member.measured)
  var found = List<Text>()
  missing = drawn.needed_capacity() - measured.capacity
  if missing > 0 {
    found.push("It's {rounded_up_text(missing)} ml short of {needs_text(drawn)}.")
  } else if member.is_oversized {
    least = if shrinks_to_bore(drawn.constraints()) {
      "in the bore alone"
    } else {
      "at its narrowest"
    }

    found.push("It's {rounded_up_text(-missing)} ml over {needs_text(drawn)}, {least}.")
  }

  if measured.thinnest.is_under(drawn.min_wall) {
    found.push("Its wall is under the minimum of {length_text(drawn.min_wall)} mm.")
  }

  found
}

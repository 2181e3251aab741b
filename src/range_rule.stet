// What the range owes the designer, on the screen and on the sheet. Only claims use this.
import ./design { Design }
import ./fit_rule { is_snug }
import ./key_rule { space_of }
import ./range { Member }
import ./readout
import ./units { shortfall_text }

// A size that's short says first by how much. A derived one that holds more than it needs is either
// snug, or says first how far over it is.
pub proof fn every_size_is_told_truly(drawn: Design, member: Member) {
  require drawn.flaw() is none
  claim if range.members(drawn) returns members
      and any each in members { identical(each, member) }
      and readout.cautions(member) returns cautions {
    is_cautioned_truly(member.design, cautions, drawn)
  }
}

spec fn is_cautioned_truly(size: Design, cautions: [Text], drawn: Design) -> Bool {
  needed = (size.label * (100 + drawn.headspace)).ceil_div(100)
  missing = needed - space_of(size.bottle, drawn)
  if missing > 0 {
    begins_with(cautions, "It's {shortfall_text(missing)} ml short of ")
  } else {
    missing == 0
      or size.label == drawn.label
      or is_snug(size.bottle, drawn.pump, needed)
      or begins_with(cautions, "It's {shortfall_text(-missing)} ml over ")
  }
}

spec fn begins_with(cautions: [Text], start: Str) -> Bool {
  cautions.size > 0 and cautions[0].starts_with(start)
}

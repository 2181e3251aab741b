// The measurements in words.
import ./bottle { Neck }
import ./design { Design }
import ./fit { Outcome }
import ./measure { Measurements }
import ./range { Member }
import ./units { Length, Volume, label_text, length_text, shortfall_text, volume_text }

// A warning is a figure that the designer has to do something about.
pub data Reading { title: Text, value: Text, is_warning: Bool = false }

pub fn readings(drawn: Design, measured: Measurements) -> List<Reading> {
  capacity = Reading {
    title: "Capacity",
    value: "{volume_text(measured.capacity)} ml",
    is_warning: measured.capacity < drawn.needed_capacity(),
  }

  [capacity]
    + pump_readings(drawn)
    + fill_readings(drawn, measured)
    + [
      Reading { title: "Glass weight", value: "{measured.glass_weight.to_fixed(1)} g" },
      Reading { title: "Tips, filled", value: "{measured.tips_filled.to_fixed(1)}°" },
      Reading { title: "Tips, empty", value: "{measured.tips_empty.to_fixed(1)}°" },
      Reading {
        title: "Thinnest wall",
        value: "{measured.thinnest.text()} mm",
        is_warning: measured.thinnest.is_under(drawn.min_wall),
      },
    ]
    + base_readings(drawn)
}

fn base_readings(drawn: Design) -> List<Reading> {
  if not drawn.keeps_base { return [] }
  [Reading { title: "Base", value: "{length_text(drawn.bottle.base())} mm" }]
}

fn pump_readings(drawn: Design) -> List<Reading> {
  (pump, shape) = (drawn.pump, drawn.bottle)
  if not pump.is_on { return [] }
  [
    Reading { title: "Pump takes", value: "{shortfall_text(pump.volume_in(shape))} ml" },
    Reading { title: "Dip tube", value: "{length_text(pump.tube_length(shape))} mm" },
  ]
}

fn fill_readings(drawn: Design, measured: Measurements) -> List<Reading> {
  match measured.fill {
    :reaches(line) => {
      percent = 100.0 * F64(line.headspace) / F64(drawn.label)
      [
        Reading { title: "Fill line", value: "{line.height.to_fixed(1)} mm" },
        Reading { title: "Below the lip", value: "{line.gap.to_fixed(1)} mm" },
        Reading {
          title: "Empty space",
          value: "{volume_text(line.headspace)} ml, {percent.to_fixed(1)}%",
        },
      ]
    }
    :overflows(spilled) => [
      Reading {
        title: "Fill line",
        value: "{shortfall_text(spilled)} ml spills",
        is_warning: true,
      },
      Reading { title: "Below the lip", value: "-" },
      Reading { title: "Empty space", value: "none", is_warning: true },
    ]
  }
}

pub fn neck_text(neck: Neck) -> Text {
  across = "{length_text(2 * neck.radius)} across"
  "{across}, {length_text(2 * neck.bore_radius)} in the bore and {length_text(neck.height)} tall"
}

pub fn passed_over_text(drawn: Design) -> Text {
  (neck, pump) =
    (drawn.bottle.outside.least_oval_depth(), drawn.pump.least_oval_depth(drawn.bottle))
  if pump > neck {
    "Oval passed over: it needs a depth of {pump}% or more to clear the pump."
  } else {
    "Oval passed over: it needs a depth of {neck}% or more to carry the neck."
  }
}

// Returns a sentence for each thing that the design asks of its bottle and doesn't get.
pub fn cautions(member: Member) -> List<Text> {
  spec lack = member.design.needed_capacity() - member.measured.capacity
  claim if lack > 0 {
    result.size > 0 and result[0].starts_with("It's {shortfall_text(lack)} ml short of ")
  } else if member.is_oversized {
    result.size > 0 and result[0].starts_with("It's {shortfall_text(-lack)} ml over ")
  }

  (drawn, measured) = (member.design, member.measured)
  var found = List<Text>()
  missing = drawn.needed_capacity() - measured.capacity
  if missing > 0 {
    found.push("It's {shortfall_text(missing)} ml short of {needs_text(drawn)}.")
  } else if member.is_oversized {
    least = if shrinks_to_bore(drawn) { "in the bore alone" } else { "at its narrowest" }
    found.push("It's {shortfall_text(-missing)} ml over {needs_text(drawn)}, {least}.")
  }

  if measured.thinnest.is_under(drawn.min_wall) {
    found.push("Its wall is under the minimum of {length_text(drawn.min_wall)} mm.")
  }

  found
}

fn needs_text(drawn: Design) -> Text {
  pump = if drawn.pump.is_on { " with the pump in" } else { "" }
  "{label_text(drawn.label)} ml and {drawn.headspace}% of headspace{pump}"
}

// Says how the fit that led to this design went. `drawn_base` is the base that it had before.
pub fn outcome_text(fitted: Design, outcome: Outcome, drawn_base: Length) -> Text {
  claim match outcome {
    :fitted => result.starts_with("The cavity is fitted")
    :short(missing) => result.starts_with("{shortfall_text(missing)} ml short of ")
    :oversized(spare) => result.starts_with("{shortfall_text(spare)} ml over ")
  }

  spec is_thickened = fitted.keeps_base and fitted.bottle.base() > drawn_base
  claim if is_thickened {
    result.ends_with(" The base is thickened to {length_text(fitted.bottle.base())} mm.")
  }

  claim result.ends_with(" The base is kept.")
    == (fitted.keeps_base and not is_thickened and outcome is not :fitted)

  needed = needs_text(fitted)
  capacity = fitted.bottle.capacity()
  told: Text = match outcome {
    :fitted => "The cavity is fitted to {needed}."
    :short(missing) => "{short_text(fitted, missing)} {reach_text(fitted, capacity)}"
    :oversized(spare) => "{shortfall_text(spare)} ml over {needed}. {least_text(fitted, capacity)}"
  }

  // None of those ends as "kept." does.
  prove told.size >= 2 and told[told.size - 2] != 't'
  "{told}{base_text(fitted, drawn_base, is_warning: outcome is not :fitted)}"
}

// Says that this design's cavity wasn't replaced by a fitted one, which would hold only `reached`.
pub fn left_text(drawn: Design, reached: Volume) -> Text {
  spec lack = drawn.needed_capacity() - drawn.bottle.capacity()
  claim if lack > 0 {
    result.starts_with("{shortfall_text(lack)} ml short of ")
  } else {
    result.starts_with("The cavity is left")
  }

  claim if drawn.keeps_base and lack > 0 { result.ends_with(" The base is kept.") }

  missing = drawn.needed_capacity() - drawn.bottle.capacity()
  left = "The cavity is left as it is. {reach_text(drawn, reached)}"
  if missing <= 0 { return left }
  "{short_text(drawn, missing)} {left}{base_text(drawn, drawn.bottle.base(), is_warning: true)}"
}

fn short_text(drawn: Design, missing: Volume) -> Text {
  "{shortfall_text(missing)} ml short of {needs_text(drawn)}."
}

fn reach_text(drawn: Design, reached: Volume) -> Text {
  "A fit with {length_text(drawn.min_wall)} mm walls reaches {volume_text(reached)} ml."
}

// Under a lower ceiling, the round bore takes the place of a cavity that may be larger around it.
fn least_text(fitted: Design, capacity: Volume) -> Text {
  holds = "holds {volume_text(capacity)} ml."
  if shrinks_to_bore(fitted) { return "The bore alone {holds}" }
  is_round = fitted.bottle.outside.section is :round
  advice = if is_round { "" } else { " A lower ceiling may hold less." }
  "The narrowest fit {holds}{advice}"
}

// What a notice ends with. A base that's as it was drawn is only mentioned in a warning.
fn base_text(fitted: Design, drawn_base: Length, is_warning: Bool) -> Text {
  if not fitted.keeps_base { return "" }
  base = fitted.bottle.base()
  if base > drawn_base { return " The base is thickened to {length_text(base)} mm." }
  if is_warning { " The base is kept." } else { "" }
}

// Whether nothing stops a fit from raising the floor until only the bore is left.
fn shrinks_to_bore(drawn: Design) -> Bool { not drawn.pump.is_on and not drawn.keeps_base }

// The columns of a table of the range.
pub table Column | title: Str {
  label          | "Label"
  width          | "Width"
  depth          | "Depth"
  height         | "Height"
  capacity       | "Holds"
  fill_line      | "Fill"
  wall           | "Wall"
  glass          | "Glass g"
  tips           | "Tips at"
  tube           | "Tube"
}

// The tube's is only there while the pump is on.
pub fn columns(drawn: Design) -> List<Column> {
  Column.all.filter(column => column is not :tube or drawn.pump.is_on)
}

pub fn Column.text(self, member: Member) -> Text {
  (outside, measured) = (member.design.bottle.outside, member.measured)
  match self {
    :label => label_text(member.design.label)
    :width => length_text(2 * outside.widest())
    :depth => length_text(outside.depth())
    :height => length_text(outside.height())
    :capacity => volume_text(measured.capacity)
    :fill_line => if measured.fill is :reaches(line) { line.height.to_fixed(1) } else { "spills" }
    :wall => measured.thinnest.text()
    :glass => measured.glass_weight.to_fixed(1)
    :tips => "{measured.tips_filled.to_fixed(1)}°"
    :tube => length_text(member.design.pump.tube_length(member.design.bottle))
  }
}

pub fn origin(size: Design, drawn: Design) -> Str {
  if size.label == drawn.label { "as drawn" } else { "scaled and fitted" }
}

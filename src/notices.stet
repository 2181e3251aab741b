// What c and f say of what they did.
import ./design { Design }
import ./fit { Outcome, shrinks_to_bore }
import ./readout { needs_text }
import ./units { Length, Volume, length_text, rounded_up_text, volume_text }

pub fn passed_over_text(drawn: Design) -> Text {
  (neck, pump) =
    (drawn.bottle.outside.least_oval_depth(), drawn.pump.least_oval_depth(drawn.bottle))
  if pump > neck {
    "Oval passed over: it needs a depth of {pump}% or more to clear the pump."
  } else {
    "Oval passed over: it needs a depth of {neck}% or more to carry the neck."
  }
}

// Says how the fit that led to this design went. `drawn_base` is the base that it had before.
pub fn outcome_text(fitted: Design, outcome: Outcome, drawn_base: Length) -> Text {
  claim match outcome {
    :fitted => result.starts_with("The cavity is fitted")
    :short(missing) => result.starts_with("{rounded_up_text(missing)} ml short of ")
    :oversized(spare) => result.starts_with("{rounded_up_text(spare)} ml over ")
  }

  spec is_thickened = fitted.keeps_base and fitted.bottle.base() > drawn_base
  claim if is_thickened {
    result.ends_with(" The base is thickened to {length_text(fitted.bottle.base())} mm.")
  }

  claim result.ends_with(" The base is kept.")
    == (fitted.keeps_base and not is_thickened and outcome is not :fitted)

  needed = needs_text(fitted)
  capacity = fitted.bottle.capacity()
  told: Text = match outcome {
    :fitted => "The cavity is fitted to {needed}."
    :short(missing) => "{short_text(fitted, missing)} {reach_text(fitted, capacity)}"
    :oversized(spare) => "{rounded_up_text(spare)} ml over {needed}. {least_text(fitted, capacity)}"
  }

  // Where `base_text` adds nothing, the notice mustn't end "The base is kept." by itself.
  prove not told.ends_with("kept.")
  "{told}{base_text(fitted, outcome, drawn_base)}"
}

// Says that this design's cavity wasn't replaced by a fitted one, which would hold only `reached`.
pub fn left_text(drawn: Design, reached: Volume) -> Text {
  spec lack = drawn.needed_capacity() - drawn.bottle.capacity()
  claim if lack > 0 {
    result.starts_with("{rounded_up_text(lack)} ml short of ")
  } else {
    result.starts_with("The cavity is left")
  }

  claim if drawn.keeps_base and lack > 0 { result.ends_with(" The base is kept.") }

  missing = drawn.needed_capacity() - drawn.bottle.capacity()
  left = "The cavity is left as it is. {reach_text(drawn, reached)}"
  if missing <= 0 { return left }
  "{short_text(drawn, missing)} {left}{kept_text(drawn)}"
}

fn short_text(drawn: Design, missing: Volume) -> Text {
  "{rounded_up_text(missing)} ml short of {needs_text(drawn)}."
}

fn reach_text(drawn: Design, reached: Volume) -> Text {
  "A fit with {length_text(drawn.min_wall)} mm walls reaches {volume_text(reached)} ml."
}

// Under a lower ceiling, the round bore takes the place of a cavity that may be larger around it.
fn least_text(fitted: Design, capacity: Volume) -> Text {
  holds = "holds {volume_text(capacity)} ml."
  if shrinks_to_bore(fitted.constraints()) { return "The bore alone {holds}" }
  is_round = fitted.bottle.outside.section is :round
  advice = if is_round { "" } else { " A lower ceiling may hold less." }
  "The narrowest fit {holds}{advice}"
}

// What a fit's notice ends with. A base that's as it was drawn is only mentioned in a warning.
fn base_text(fitted: Design, outcome: Outcome, drawn_base: Length) -> Text {
  base = fitted.bottle.base()
  if fitted.keeps_base and base > drawn_base {
    return " The base is thickened to {length_text(base)} mm."
  }

  if outcome is :fitted { "" } else { kept_text(fitted) }
}

fn kept_text(drawn: Design) -> Text {
  if drawn.keeps_base { " The base is kept." } else { "" }
}

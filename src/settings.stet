// The choices in a design other than its points, and how the left and right keys change them.
import ./bottle { DepthPercent, Outside }
import ./cap { CapHeight, CapWeight }
import ./design { Design, Headspace, Label, MinWall }
import ./outline { Outline, Point }
import ./pump { PumpLength, PumpWidth, TubeWidth }
import ./units { Length, Step, label_text, length_text }

// `limits` is what the designer is told on going past either end. The cross sections and the
// switches go round.
pub table Setting | title: Str      | limits: Str {
  section         | "Cross section" | ""
  oval_depth      | "Oval's depth"  | "An oval's depth has to be 20% to 100% of its width."
  label           | "Label"         | "A label has to say 1 to 5000 ml."
  headspace       | "Headspace"     | "The headspace has to be 0% to 100% of the label's volume."
  min_wall        | "Minimum wall"  | "The minimum wall has to be 0.5 to 10 mm."
  neck_diameter   | "Neck diameter" | "The neck has to fit on a body up to 1000 mm wide."
  bore_diameter   | "Neck bore"     | "The bore has to be 2 to 1000 mm across."
  neck_height     | "Neck height"   | "The neck has to be 0 to 500 mm tall."
  pump            | "Pump"          | ""
  pump_width      | "Pump width"    | "The pump has to be 2 to 50 mm wide."
  pump_length     | "Pump length"   | "The pump has to be 1 to 200 mm long."
  tube_width      | "Tube width"    | "The tube has to be at least 0.5 mm wide, and no wider than the pump."
  cap_weight      | "Cap weight"    | "The cap has to weigh 0 to 500 g."
  cap_height      | "Cap height"    | "The cap has to be 0 to 200 mm tall."
  keep_base       | "Keep base"     | ""
}

pub fn Setting.value_text(self, drawn: Design) -> Text {
  outside = drawn.bottle.outside
  match self {
    :section => outside.section.name
    :oval_depth => "{outside.oval_depth}%"
    :label => "{label_text(drawn.label)} ml"
    :headspace => "{drawn.headspace}%"
    :min_wall => "{length_text(drawn.min_wall)} mm"
    :neck_diameter => "{length_text(2 * outside.neck.radius)} mm"
    :bore_diameter => "{length_text(2 * outside.neck.bore_radius)} mm"
    :neck_height => "{length_text(outside.neck.height)} mm"
    :pump => if drawn.pump.is_on { "on" } else { "off" }
    :pump_width => "{length_text(drawn.pump.width)} mm"
    :pump_length => "{length_text(drawn.pump.length)} mm"
    :tube_width => "{length_text(drawn.pump.tube_width)} mm"
    :cap_weight => "{drawn.cap.grams()} g"
    :cap_height => "{length_text(drawn.cap.height)} mm"
    :keep_base => if drawn.keeps_base { "on" } else { "off" }
  }
}

// Whether the setting is only being kept for later.
pub fn Setting.is_unused(self, drawn: Design) -> Bool {
  match self {
    :oval_depth => drawn.bottle.outside.section is not :oval
    :pump_width | :pump_length | :tube_width => not drawn.pump.is_on
    else => false
  }
}

// Returns the design with this setting so many steps higher, or none if that's past its limits.
pub fn Setting.adjusted(self, take drawn: Design, steps: Int, step: Step) -> Design? {
  (length, percent) = (steps * step.setting_length, steps * step.percent)
  passes_over = self is :section and passes_over_oval(drawn, steps)
  edit outside = drawn.bottle.outside
  match self {
    :section => {
      places = if passes_over { steps + steps.sign() } else { steps }
      outside.section = outside.section.after(places)
      return drawn
    }
    :oval_depth => outside.oval_depth = try DepthPercent.of(outside.oval_depth + percent)
    :label => drawn.label = try Label.of(drawn.label + steps * step.volume)
    :headspace => drawn.headspace = try Headspace.of(drawn.headspace + percent)
    :min_wall => drawn.min_wall = try MinWall.of(drawn.min_wall + length)
    :neck_diameter => outside.neck.radius = try Length.of(outside.neck.radius + length / 2)
    :bore_diameter =>
      outside.neck.bore_radius = try Length.of(outside.neck.bore_radius + length / 2)
    :neck_height => outside.neck.height = try Length.of(outside.neck.height + length)
    :pump => if steps % 2 != 0 { drawn.pump.is_on = not drawn.pump.is_on }
    :pump_width => drawn.pump.width = try PumpWidth.of(drawn.pump.width + length)
    :pump_length => drawn.pump.length = try PumpLength.of(drawn.pump.length + length)
    :tube_width => drawn.pump.tube_width = try TubeWidth.of(drawn.pump.tube_width + length)
    :cap_weight => drawn.cap.weight = try CapWeight.of(drawn.cap.weight + steps * step.weight)
    :cap_height => drawn.cap.height = try CapHeight.of(drawn.cap.height + length)
    :keep_base => if steps % 2 != 0 { drawn.keeps_base = not drawn.keeps_base }
  }

  outside.outline = try widened_for_neck(outside)
  drawn
}

// Whether these steps would end on an oval that's too narrow for the neck or the pump.
pub fn passes_over_oval(drawn: Design, steps: Int) -> Bool {
  outside = drawn.bottle.outside
  least = max(outside.least_oval_depth(), drawn.pump.least_oval_depth(drawn.bottle))
  outside.section.after(steps) is :oval and outside.oval_depth < least
}

// A wider neck or a flatter oval needs a wider body to stand on.
fn widened_for_neck(outside: Outside) -> Outline? {
  narrowest = try Length.of(outside.half_width_around(outside.neck.radius))
  Outline.through(outside.outline.points.map(point => Point {
    ..point,
    half_width: max(point.half_width, narrowest),
  }))
}

// A design's measurements in words.
import ./bottle { Neck }
import ./design { Design }
import ./measure { Measurements }
import ./units { label_text, length_text, rounded_up_text, volume_text }

// A warning is a figure that the designer has to do something about.
pub data Reading { title: Text, value: Text, is_warning: Bool = false }

pub fn readings(drawn: Design, measured: Measurements) -> List<Reading> {
  capacity = Reading {
    title: "Capacity",
    value: "{volume_text(measured.capacity)} ml",
    is_warning: measured.capacity < drawn.needed_capacity(),
  }

  [capacity]
    + pump_readings(drawn)
    + fill_readings(drawn, measured)
    + [
      Reading { title: "Glass weight", value: "{measured.glass_weight.to_fixed(1)} g" },
      Reading { title: "Tips, filled", value: "{measured.tips_filled.to_fixed(1)}°" },
      Reading { title: "Tips, empty", value: "{measured.tips_empty.to_fixed(1)}°" },
      Reading {
        title: "Thinnest wall",
        value: "{measured.thinnest.text()} mm",
        is_warning: measured.thinnest.is_under(drawn.min_wall),
      },
    ]
    + base_readings(drawn)
}

fn base_readings(drawn: Design) -> List<Reading> {
  if not drawn.keeps_base { return [] }
  [Reading { title: "Base", value: "{length_text(drawn.bottle.base())} mm" }]
}

fn pump_readings(drawn: Design) -> List<Reading> {
  (pump, shape) = (drawn.pump, drawn.bottle)
  if not pump.is_on { return [] }
  [
    Reading { title: "Pump takes", value: "{rounded_up_text(pump.volume_in(shape))} ml" },
    Reading { title: "Dip tube", value: "{length_text(pump.tube_length(shape))} mm" },
  ]
}

fn fill_readings(drawn: Design, measured: Measurements) -> List<Reading> {
  match measured.fill {
    :reaches(line) => {
      percent = 100.0 * F64(line.headspace) / F64(drawn.label)
      [
        Reading { title: "Fill line", value: "{line.height.to_fixed(1)} mm" },
        Reading { title: "Below the lip", value: "{line.gap.to_fixed(1)} mm" },
        Reading {
          title: "Empty space",
          value: "{volume_text(line.headspace)} ml, {percent.to_fixed(1)}%",
        },
      ]
    }
    :overflows(spilled) => [
      Reading {
        title: "Fill line",
        value: "{rounded_up_text(spilled)} ml spills",
        is_warning: true,
      },
      Reading { title: "Below the lip", value: "-" },
      Reading { title: "Empty space", value: "none", is_warning: true },
    ]
  }
}

pub fn neck_text(neck: Neck) -> Text {
  across = "{length_text(2 * neck.radius)} across"
  "{across}, {length_text(2 * neck.bore_radius)} in the bore and {length_text(neck.height)} tall"
}

// What the bottle has to hold.
pub fn needs_text(drawn: Design) -> Text {
  pump = if drawn.pump.is_on { " with the pump in" } else { "" }
  "{label_text(drawn.label)} ml and {drawn.headspace}% of headspace{pump}"
}

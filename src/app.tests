import ./extremes { Extreme, Sprayer }
import ./samples

fn is_refused(app: App, flaw: Flaw) -> Bool { app.notice?.text == flaw.message }

test "a point moves by the chosen step, and the measurements follow" {
  var app = App.new()
  before = app.measured
  app.select_point(2)
  app.move_point(1, 0)
  app.next_step()
  app.move_point(0, -1)
  expect app.points()[2] == Point { half_width: 2700, height: 3390 }
  expect app.measured.glass_weight > before.glass_weight
  expect app.measured.capacity == before.capacity
}

test "a point can't pass its neighbour, leave the table or break through" {
  var app = App.new()
  app.move_point(0, 1)
  expect is_refused(app, :off_the_table)
  app.move_point(0, -1)
  expect is_refused(app, :out_of_range)
  app.select_point(1)
  app.move_point(0, -6)
  expect is_refused(app, :out_of_order)
  app.select_surface(:inner)
  app.move_point(12, 0)
  expect is_refused(app, :breaks_through)
  expect app.design == Design.starter()
}

test "a new point is halfway up to the next one, or down from the top one" {
  var app = App.new()
  app.add_point()
  expect app.index == 1 and app.points()[1] == Point { half_width: 2100, height: 300 }
  app.select_point(-2)
  app.add_point()
  expect app.index == 5 and app.points()[5] == Point { half_width: 1900, height: 5500 }
}

test "points can be removed until two are left" {
  var app = App.new()
  app.select_surface(:inner)
  app.select_point(-1)
  for _ in 0..4 { app.remove_point() }
  expect app.points().size == 2 and app.index == 1 and is_refused(app, :too_few_points)
}

test "changes can be undone and redone, until there's a new one" {
  var app = App.new()
  app.move_point(1, 0)
  moved = copy app
  app.undo()
  expect app.design == Design.starter() and app.measured == App.new().measured
  app.redo()
  expect app.design == moved.design and app.measured == moved.measured
  app.undo()
  app.add_point()
  app.redo()
  expect app.notice?.text == "There's nothing to redo."
}

test "each setting goes up by a step and comes back" {
  setting = each(Setting.all)
  var app = App.new()
  app.adjust(setting, 1)
  expect setting.value_text(app.design) == match setting {
    :section => "oval"
    :oval_depth => "61%"
    :label => "55 ml"
    :headspace => "9%"
    :min_wall => "2.50 mm"
    :neck_diameter => "15.50 mm"
    :bore_diameter => "8.50 mm"
    :neck_height => "12.50 mm"
    :pump => "on"
    :pump_width => "6.50 mm"
    :pump_length => "20.50 mm"
    :tube_width => "2.00 mm"
    :cap_weight => "5 g"
    :cap_height => "20.50 mm"
    :keep_base => "on"
  }

  app.adjust(setting, -1)
  expect app.design == Design.starter()
}

test "a setting stops at its limit, and the minimum wall at the neck's" {
  var app = App.new()
  app.adjust(:label, -10)
  expect app.notice?.text == Setting.label.limits
  app.adjust(:min_wall, 4)
  expect is_refused(app, :neck_wall_too_thin) and app.design == Design.starter()
}

test "a pump that's too wide for the bore is refused, and so is switching it on" {
  var app = App.new(samples.pumped(Design.starter()))
  for _ in 0..4 { app.adjust(:pump_width, 1) }
  expect app.design.pump.width == 750 and is_refused(app, :pump_too_wide)
  app.adjust(:pump, -1)
  app.adjust(:pump_width, 1)
  app.notice = none
  app.adjust(:pump, 1)
  expect app.design.pump.width == 800 and not app.design.pump.is_on
  expect is_refused(app, :pump_too_wide)
}

test "once the tube has no length, a longer pump, a lower neck and a higher floor are refused" {
  var app = App.new(samples.pumped(Design.starter()))
  app.adjust(:pump_length, 82)
  drawn = copy app.design
  expect drawn.pump.length == 6100 and drawn.pump.tube_length(drawn.bottle) == 0
  match each(0..3) {
    0 => app.adjust(:pump_length, 1)
    1 => app.adjust(:neck_height, -1)
    else => {
      app.select_surface(:inner)
      app.move_point(0, 1)
    }
  }

  expect app.design == drawn and is_refused(app, :pump_near_floor)
}

test "the tube is 0.5 mm to the pump's width, whichever of them is changed" {
  var app = App.new()
  app.adjust(:tube_width, -3)
  expect app.notice?.text == Setting.tube_width.limits
  app.adjust(:tube_width, 9)
  if each(true, false) { app.adjust(:tube_width, 1) } else { app.adjust(:pump_width, -1) }
  expect is_refused(app, :tube_too_wide)
  expect (app.design.pump.width, app.design.pump.tube_width) == (600, 600)
}

test "the cap's weight goes by 5, 0.5 or 50 g, up to 500" {
  var app = App.new()
  for weight in ["5 g", "5.5 g", "55.5 g"] {
    app.adjust(:cap_weight, 1)
    expect Setting.cap_weight.value_text(app.design) == weight
    app.next_step()
  }

  app.adjust(:cap_weight, 89)
  expect app.notice?.text == Setting.cap_weight.limits
}

test "switching Keep base moves no point, and can be undone" (extreme: Extreme, is_left: Bool) {
  set_time_limit(120s)
  drawn = extreme.design()
  var app = App.new(drawn)
  app.adjust(:keep_base, if is_left { -1 } else { 1 })
  expect app.design == samples.kept(drawn) and app.has_unsaved_changes()
  app.undo()
  expect app.design == drawn
}

// Returns the design after f, and the notice.
fn after_fit(drawn: Design) -> (Design, Notice) {
  var app = App.new(drawn)
  app.fit_cavity()
  (app.design, app.notice else panic("f always says how it went"))
}

test "a cavity that can't widen grows at both ends, or only upward with Keep base on" {
  var drawn = samples.vial()
  drawn.bottle.cavity = samples.exactly([(650, 1000), (650, 6000)])
  (keeps_base, floor, lowest, highest) = each((false, 419, 6581, 6581), (true, 1000, 7440, 7445))
  (fitted, notice) = after_fit(Design { ..drawn, keeps_base })
  expect notice.text == "The cavity is fitted to 10 ml and 8% of headspace."
  expect fitted.bottle.base() == floor and lowest <= fitted.bottle.cavity.top().height <= highest
}

test "with Keep base on, f never thins the base, says what it did, and leaves no thin wall" (
  extreme: Extreme,
  sprayer: Sprayer?,
) {
  set_time_limit(120s)
  drawn = samples.kept(extreme.design_with(sprayer))
  var app = App.new(drawn)
  app.fit_cavity()
  expect app.design.bottle.base() >= drawn.bottle.base()
  expect not app.measured.thinnest.is_under(drawn.min_wall)

  notice = app.notice else panic("f always says how it went")
  (was, now) = (drawn.bottle.base(), app.design.bottle.base())
  ending = notice.text.cut_text(" The base ").1
  if now != was {
    expect ending == "is thickened to {now / 100}.{(now % 100).zero_pad(2)} mm."
  } else {
    expect ending == if notice.is_warning { "is kept." } else { none }
  }
}

// The label is the least there is, so that most fits hold too much.
test "if a lower ceiling would cut an excess over the same floor, f says that it may" (
  extreme: Extreme,
  sprayer: Sprayer?,
  keeps_base: Bool,
) {
  set_time_limit(120s)
  (fitted, notice) =
    after_fit(Design { ..extreme.design_with(sprayer), label: design.min_label, keeps_base })
  if not notice.text.contains(" ml over ") { return }
  suggests = notice.text.contains("A lower ceiling may hold less.")

  var lowered = copy fitted
  floor = fitted.bottle.cavity.bottom()
  ceiling = (fitted.bottle.cavity.half_width_at(floor.height + 1), floor.height + 1)
  lowered.bottle.cavity = samples.exactly([(floor.half_width, floor.height), ceiling])
  if lowered.flaw() is none and not suggests {
    expect lowered.bottle.capacity() >= fitted.bottle.capacity()
  }

  is_round = fitted.bottle.outside.section is :round
  expect suggests == not (is_round or notice.text.contains("The bore alone"))
}

test "a flatter oval widens the shoulder that the neck stands on, and says so" {
  var app = App.new()
  app.adjust(:section, 1)
  app.adjust(:oval_depth, -10)
  expect app.points().map(point => point.half_width) == [1900, 2300, 2600, 2400, 1500]
  expect app.notice is some(notice) and notice.text.contains("widened")
}

test "going round the sections either way gives the design back" (extreme: Extreme, is_back: Bool) {
  set_time_limit(120s)
  drawn = extreme.design()
  var app = App.new(drawn)
  for _ in 0..3 {
    app.adjust(:section, if is_back { -1 } else { 1 })
    expect app.design.bottle.outside.outline == drawn.bottle.outside.outline
    if app.design == drawn { break }
  }

  expect app.design == drawn and app.past.size >= 2
}

test "an oval that's exactly as deep as the neck is wide isn't passed over" {
  var drawn = samples.vial()
  drawn.bottle.outside.neck.radius = 540
  drawn.bottle.outside.neck.bore_radius = 300
  var app = App.new(drawn)
  app.adjust(:section, 1)
  expect app.design.bottle.outside.section is :oval and app.notice is none
}

test "widening the neck widens the body, and says so" {
  var app = App.new(samples.vial())
  app.adjust(:neck_diameter, 7)
  expect app.points().map(point => point.half_width) == [925, 925]
  expect app.notice is some(notice) and notice.text.contains("widened")
}

fn labels_shown(app: App) -> List<Int> {
  screen = app.range else panic("the range is closed")
  screen.members.map(member => member.design.label / 1000)
}

test "sizes can be changed, added and removed, and that can be undone" {
  var app = App.new()
  app.open_range()
  app.select_size(-2)
  for _ in 0..3 { app.adjust_size(1) }
  expect labels_shown(app) == [30, 35, 50, 100, 200]
  app.add_size()
  expect labels_shown(app) == [30, 35, 40, 50, 100, 200]
  app.select_size(-2)
  app.remove_size()
  expect labels_shown(app) == [35, 40, 50, 100, 200]
  app.undo()
  expect labels_shown(app) == [30, 35, 40, 50, 100, 200]
}

test "the design's own size stays in the range" {
  var app = App.new()
  app.open_range()
  app.remove_size()
  app.adjust_size(1)
  expect app.design == Design.starter() and app.notice?.text == own_size_is_fixed
}

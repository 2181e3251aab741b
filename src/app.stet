// The state of the interface, and what the designer can do to it. It doesn't know about the screen.
import ./design { Design, Flaw }
import ./fit
import ./measure { Measurements }
import ./outline { Point }
import ./readout
import ./settings { Setting }
import ./shaping { Surface, outline_of }
import ./units { Step }

// What the arrow keys act on.
pub type Focus = points | settings

// What the last key did, or why it did nothing.
pub data Notice { text: Text, is_warning: Bool = false }

pub type App {
  pub readonly design: Design,
  pub readonly measured: Measurements,
  pub readonly focus: Focus = :points,
  pub readonly setting: Setting = :section,
  // The selected point is the one at `index` on this surface's outline.
  pub readonly surface: Surface = :outer,
  pub readonly index: Size = 0,
  pub readonly step: Step = :normal,
  pub notice: Notice? = none,
  past: List<Frozen<Design>> = [],
  undone: List<Frozen<Design>> = [],
}

pub fn App.new() -> App {
  starter = Design.starter()
  App { design: starter, measured: Measurements.of(starter) }
}

pub fn App.points(self) -> [Point] { outline_of(@design, @surface).points }

// Goes from the outer outline to the inner one, then to the settings, and round again.
pub fn App.next_focus(edit self) {
  match (@focus, @surface) {
    (:points, :outer) => @select_surface(:inner)
    (:points, :inner) => @focus = :settings
    (:settings, _) => @select_surface(:outer)
  }
}

// Selects the point on that surface which is nearest in height to the selected one.
fn App.select_surface(edit self, surface: Surface) {
  height = @points()[@index].height
  (@focus, @surface) = (:points, surface)
  @index = @points().find_min_by(point => (point.height - height).abs())
    else panic("an outline has points")
}

// Selects a point so many places further up, going round at the ends.
pub fn App.select_point(edit self, places: Int) {
  @index = (@index + places).floor_mod(@points().size)
}

pub fn App.next_step(edit self) { @step = Step.all[(Int(@step) + 1) % Step.all.size] }

// `out` and `up` are counted in steps.
pub fn App.move_point(edit self, out: Int, up: Int) {
  moved = shaping.move_point(
    @design,
    @surface,
    @index,
    out * @step.length,
    up * @step.length,
  ) catch flaw {
    return @refuse(flaw)
  }

  _ = @adopt(moved)
}

// Adds a point above the selected one, or below it if that's the top one, and selects it.
pub fn App.add_point(edit self) {
  index = min(@index + 1, @points().size - 1)
  added = shaping.add_point(@design, @surface, index) catch flaw { return @refuse(flaw) }
  if @adopt(added) { @index = index }
}

pub fn App.remove_point(edit self) {
  removed = shaping.remove_point(@design, @surface, @index) catch flaw { return @refuse(flaw) }
  _ = @adopt(removed)
}

pub fn App.select_setting(edit self, places: Int) {
  @setting = Setting.all[(Int(@setting) + places).floor_mod(Setting.all.size)]
}

pub fn App.adjust(edit self, setting: Setting, steps: Int) {
  adjusted = setting.adjusted(@design, steps, @step) else return @warn(setting.limits)
  is_widened = adjusted.bottle.outside.outline != @design.bottle.outside.outline
  if @adopt(adjusted) and is_widened {
    @notice = Notice { text: "The body was widened where it would be narrower than the neck." }
  }
}

pub fn App.fit_cavity(edit self) {
  var fitted = @design
  outcome = fit.fit(edit fitted.bottle, fitted.min_wall, fitted.needed_capacity())
  if not @adopt(fitted) { panic("a fit leaves no flaw") }
  @notice = Notice {
    text: readout.outcome_text(@design, outcome),
    is_warning: outcome is not :fitted,
  }
}

pub fn App.undo(edit self) {
  earlier = @past.pop() else return @warn("There's nothing to undo.")
  @undone.push(Frozen.of(@design))
  @show(earlier.value)
}

pub fn App.redo(edit self) {
  later = @undone.pop() else return @warn("There's nothing to redo.")
  @past.push(Frozen.of(@design))
  @show(later.value)
}

// Makes this the design, as a change that can be undone. Returns false if it has a flaw.
fn App.adopt(edit self, take changed: Design) -> Bool {
  if changed.flaw() is some(flaw) {
    @refuse(flaw)
    return false
  }

  if changed != @design {
    @past.push(Frozen.of(@design))
    @undone.clear()
    @show(changed)
  }

  true
}

fn App.show(edit self, take shown: Design) {
  @measured = Measurements.of(shown)
  @design = shown
  @index = min(@index, @points().size - 1)
}

fn App.refuse(edit self, flaw: Flaw) { @warn(flaw.message) }

fn App.warn(edit self, text: Str) { @notice = Notice { text, is_warning: true } }

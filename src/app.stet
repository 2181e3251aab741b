// The state of the interface, and what the designer can do to it. It doesn't know about the screen.
import ./design { Design, Flaw, Label }
import ./file { Found, Replaces, SaveOutcome, Seen }
import ./fit
import ./gauge
import ./key_rule { is_answered }
import ./measure { Measurements }
import ./min_wall_rule
import ./notices
import ./outline { Point }
import ./range { Member }
import ./section_rule { is_next_section }
import ./settings { Setting }
import ./shaping { Surface, outline_of }
import ./units { Step }

const own_size_is_fixed = "That's the design's own size. Its label is in the settings."

// What the arrow keys act on.
pub type Focus = points | settings

// How the designer has asked to leave.
pub type Exit = quit | print

// What can be open over the screen, and then gets the next key.
pub type Dialog =
  | help
  // Asks whether to save before leaving this way.
  | unsaved(Exit)
  // A save has found the file changed. It holds any way of leaving that waits for that save.
  | overwrite(Exit?)

// What the last key did, or why it did nothing.
pub data Notice { text: Text, is_warning: Bool = false }

// The range is only worked out while it's on the screen, since each size needs a fit.
pub data RangeScreen { members: List<Member>, selected: Size }

pub type App {
  pub readonly design: Design,
  pub readonly measured: Measurements,
  pub readonly focus: Focus = :points,
  pub readonly setting: Setting = :section,
  // The selected point is the one at `index` on this surface's outline.
  pub readonly surface: Surface = :outer,
  pub readonly index: Size = 0,
  pub readonly step: Step = :normal,
  pub readonly range: RangeScreen? = none,
  pub readonly dialog: Dialog? = none,
  pub readonly exit: Exit? = none,
  pub notice: Notice? = none,
  // The design as it was opened or last saved.
  saved: Design,
  // The file's contents at that time.
  pub readonly seen: Seen,
  past: List<Frozen<Design>> = [],
  undone: List<Frozen<Design>> = [],
}
  // No key gives the designer an impossible bottle, and nor does undo or redo.
  claim @design.flaw() is none
  claim every earlier in @past { earlier.value.flaw() is none }
  claim every later in @undone { later.value.flaw() is none }
  // The figures and the range on the screen are always those of this design.
  claim identical(@measured, Measurements.of(@design))
  claim if @range is some(screen) { identical(screen.members, range.members(@design)) }

pub fn App.new(opened: Design = Design.starter(), seen: Seen = :missing) -> App {
  proved require opened.flaw() is none

  App { design: opened, measured: Measurements.of(opened), saved: opened, seen }
}

pub fn App.has_unsaved_changes(self) -> Bool { @design != @saved }

pub fn App.points(self) -> [Point] { outline_of(@design, @surface).points }

// Goes from the outer outline to the inner one, then to the settings, and round again.
pub fn App.next_focus(edit self) {
  match (@focus, @surface) {
    (:points, :outer) => @select_surface(:inner)
    (:points, :inner) => @focus = :settings
    (:settings, _) => @select_surface(:outer)
  }
}

// Selects the point on that surface which is nearest in height to the selected one.
fn App.select_surface(edit self, surface: Surface) {
  height = @points()[@index].height
  (@focus, @surface) = (:points, surface)
  @index = @points().find_min_by(point => (point.height - height).abs())
    else panic("an outline has points")
}

// Selects a point so many places further up, going round at the ends.
pub fn App.select_point(edit self, places: Int) {
  @index = (@index + places).floor_mod(@points().size)
}

pub fn App.next_step(edit self) { @step = Step.all[(Int(@step) + 1) % Step.all.size] }

// `out` and `up` are counted in steps.
pub fn App.move_point(edit self, out: Int, up: Int) {
  moved = shaping.move_point(
    @design,
    @surface,
    @index,
    out * @step.length,
    up * @step.length,
  ) catch flaw {
    return @refuse(flaw)
  }

  _ = @adopt(moved)
}

// Adds a point above the selected one, or below it if that's the top one, and selects it.
pub fn App.add_point(edit self) {
  index = min(@index + 1, @points().size - 1)
  added = shaping.add_point(@design, @surface, index) catch flaw { return @refuse(flaw) }
  if @adopt(added) { @index = index }
}

pub fn App.remove_point(edit self) {
  removed = shaping.remove_point(@design, @surface, @index) catch flaw { return @refuse(flaw) }
  _ = @adopt(removed)
}

pub fn App.select_setting(edit self, places: Int) {
  @setting = Setting.all[(Int(@setting) + places).floor_mod(Setting.all.size)]
}

pub fn App.adjust(edit self, setting: Setting, steps: Int) {
  claim if setting is :section and steps.abs() == 1 and old @notice is none {
    is_next_section(@design, @notice, old @design, steps)
  }

  before = @design
  adjusted = setting.adjusted(@design, steps, @step) else return @warn(setting.limits)
  if not @adopt(adjusted) { return }
  if setting is :section and settings.passes_over_oval(before, steps) {
    @notice = Notice { text: notices.passed_over_text(before) }
  } else if @design.bottle.outside.outline != before.bottle.outside.outline {
    @notice = Notice { text: "The body was widened where it would be narrower than the neck." }
  }
}

pub fn App.fit_cavity(edit self) {
  claim @notice is some(notice)
    and is_answered(@design, notice, old @design, old @measured.thinnest)

  var fitted = @design
  outcome = fit.fit(edit fitted.bottle, fitted.needed_space(), fitted.constraints())

  // A cavity that's drawn by hand can hold more than a fit's largest, as by using the neck's root.
  had = @design.pump.space_in(@design.bottle)
  if outcome is :short(_)
      and had > fitted.pump.space_in(fitted.bottle)
      and not @measured.thinnest.is_under(@design.min_wall)
      and gauge.passes(@design.bottle, @design.min_wall) {
    proof min_wall_rule.exact_outlines_leave_no_thin_wall(@design.bottle, @design.min_wall)
    @notice = Notice {
      text: notices.left_text(@design, fitted.bottle.capacity()),
      is_warning: had < @design.needed_space(),
    }

    return
  }

  drawn_base = @design.bottle.base()
  @change_to(fitted)
  @notice = Notice {
    text: notices.outcome_text(@design, outcome, drawn_base),
    is_warning: outcome is not :fitted,
  }
}

pub fn App.open_range(edit self) { @show_range(@design.label) }

pub fn App.close_range(edit self) { @range = none }

pub fn App.select_size(edit self, places: Int) {
  edit screen = @range else return
  screen.selected = (screen.selected + places).floor_mod(screen.members.size)
}

// Changes the selected size's label by so many steps, passing over those that the range has.
pub fn App.adjust_size(edit self, steps: Int) {
  selected = @selected_size() else return
  if selected == @design.label { return @warn(own_size_is_fixed) }
  label = @free_label(selected, steps * @step.volume) else return @warn(Setting.label.limits)
  @change_sizes(@design.sizes.filter(size => size != selected) + [label], label)
}

// Adds a size just above the selected one.
pub fn App.add_size(edit self) {
  selected = @selected_size() else return
  label = @free_label(selected, @step.volume) else return @warn(Setting.label.limits)
  @change_sizes(@design.sizes + [label], label)
}

pub fn App.remove_size(edit self) {
  selected = @selected_size() else return
  if selected == @design.label { return @warn(own_size_is_fixed) }
  @change_sizes(@design.sizes.filter(size => size != selected), selected)
}

fn App.selected_size(self) -> Label? {
  screen = try @range
  screen.members[screen.selected].design.label
}

fn App.free_label(self, start: Label, stride: Int) -> Label? {
  var label = start
  while @design.labels().has(label) { label = try Label.of(label + stride) }
  label
}

fn App.change_sizes(edit self, take sizes: List<Label>, selected: Label) {
  @close_range()
  _ = @adopt(Design { ..@design, sizes })
  @show_range(selected)
}

// Selects the size that's nearest to this one.
fn App.show_range(edit self, label: Label) {
  members = range.members(@design)
  selected = members.find_min_by(member => (member.design.label - label).abs())
    else panic("a range has the design's own size")
  @range = RangeScreen { members, selected }
}

// Leaves by `exit`, if there is one, once the design is saved.
pub fn App.save(
  edit self,
  replaces: Replaces,
  exit: Exit?,
  write: fn(Design, Replaces) -> SaveOutcome,
) {
  @close_dialog()
  match write(@design, replaces) {
    :saved(seen) => {
      (@saved, @seen, @exit) = (@design, seen, exit)
      @notice = Notice { text: "Saved." }
    }
    :changed_elsewhere => @dialog = :overwrite(exit)
    :failed(reason) => @warn("Not saved: {reason}")
  }
}

// `found` is what's in the file now. A new design that has never been saved has nothing there to
// lose.
pub fn App.leave(edit self, exit: Exit, found: Found) {
  is_file_lost = @seen is not :missing and found != :seen(@seen)
  if @has_unsaved_changes() or is_file_lost { @dialog = :unsaved(exit) } else { @exit = exit }
}

pub fn App.leave_unsaved(edit self, exit: Exit) { (@dialog, @exit) = (none, exit) }

pub fn App.open_help(edit self) { @dialog = :help }

pub fn App.close_dialog(edit self) { @dialog = none }

pub fn App.undo(edit self) {
  earlier = @past.pop() else return @warn("There's nothing to undo.")
  @undone.push(Frozen.of(@design))
  @show(earlier.value)
}

pub fn App.redo(edit self) {
  later = @undone.pop() else return @warn("There's nothing to redo.")
  @past.push(Frozen.of(@design))
  @show(later.value)
}

// Makes this the design, as a change that can be undone. Returns false if it has a flaw.
fn App.adopt(edit self, take changed: Design) -> Bool {
  if changed.flaw() is some(flaw) {
    @refuse(flaw)
    return false
  }

  @change_to(changed)
  true
}

fn App.change_to(edit self, take changed: Design) {
  proved require changed.flaw() is none
  claim @design == changed

  if changed != @design {
    @past.push(Frozen.of(@design))
    @undone.clear()
    @show(changed)
  }
}

fn App.show(edit self, take shown: Design) {
  proved require shown.flaw() is none

  selected = @selected_size()
  @close_range()
  @measured = Measurements.of(shown)
  @design = shown
  @index = min(@index, @points().size - 1)
  if selected is some(label) { @show_range(label) }
}

fn App.refuse(edit self, flaw: Flaw) { @warn(flaw.message) }

fn App.warn(edit self, text: Str) { @notice = Notice { text, is_warning: true } }

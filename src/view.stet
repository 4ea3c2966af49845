// The main screen and its keys: the search box, and the repairs that it finds.
import extra/term_ui as ui
import extra/tui { Run }
import ./app { App, VehicleChoice }
import ./episodes { Verdict }
import ./dialogs
import ./evidence_view
import ./styles { muted, strong }

const repair_columns = [
  ui.TableColumn { title: "Repair" },
  ui.TableColumn { title: "Held", width: :fit, align: :right },
  ui.TableColumn { title: "Failed", width: :fit, align: :right },
  ui.TableColumn { title: "Undecided", width: :fit, align: :right },
  ui.TableColumn { title: "Attempts", width: :fit, align: :right },
]

const introduction = """
  Type what's wrong with the truck. Each comma narrows the search, and "or" gives another wording:

      losing power or sluggish, black smoke, P0401

  A repair has held once the truck has gone the distance without that fault, and has failed if the fault came back first. Until then it's undecided.

  Parts that were replaced together are judged together.
  """

// This runs again after every key, so change the state only inside a handler.
pub fn show(edit state: App) {
  search_box(edit state)
  settings(state)
  if state.mode is :opened(opened) {
    evidence_view.show(state, opened.value)
  } else {
    repair_list(edit state)
  }

  match state.mode {
    :typing => typing_keys(edit state)
    :results => result_keys(edit state)
    :opened(_) => opened_keys(edit state)
    :choosing_vehicle(choice) => dialogs.choose_vehicle(edit state, choice)
    :choosing_distance(typed) => dialogs.choose_distance(edit state, typed)
  }
}

fn search_box(edit state: App) {
  ui.panel("Symptoms and fault codes", padding: (1, 0), () => {
    if state.mode is not :typing { return ui.label(state.typed, style: strong) }

    var typed = copy state.typed
    is_done = ui.text_input("search", edit typed, placeholder: "such as: keeps losing power, P0299")
    if typed != state.typed { state.set_typed(typed) }
    if ui.is_pressed(:tab) { state.accept_suggestion() }
    if is_done or ui.is_pressed(:down) { state.mode = :results }
    suggestion_line(state.suggested)
  })
}

fn suggestion_line(suggested: [Text]) {
  first = suggested.first() else return ui.label("")
  others = suggested[1..].map(label => " · {label}").join("")
  ui.styled_text(
    [
      Run { text: "tab ", style: muted },
      Run { text: first, style: styles.accent },
      Run { text: others, style: muted },
    ],
    wraps: false,
  )
}

fn settings(state: App) {
  total = state.past.trucks.size
  trucks = match state.scope {
    :all_trucks => "all {total.with_commas()}"
    :like(vehicle, likeness) => {
      included = state.past.trucks.count(truck => state.scope.includes(truck.vehicle))
      "like {vehicle.name()}: {likeness.title} ({included.with_commas()} of {total.with_commas()})"
    }
  }

  added = state.added_wordings()
  if not added.is_empty() {
    ui.row(() => {
      ui.column(width: :fixed(10), () => ui.label("  Also", style: muted))
      ui.column(width: :fill, () => ui.text(added.join(" · ")))
    })
  }

  setting("Trucks", trucks)
  setting("Held", "{state.with_unit(state.distance)} without the fault")
  if state.period.describe() is some(days) { setting("Period", days) }
}

fn setting(title: Str, value: Str) {
  ui.styled_text(
    [Run { text: "  {title.pad_end(8)}", style: muted }, Run { text: value }],
    wraps: false,
  )
}

fn typing_keys(edit state: App) {
  if ui.is_pressed(:escape) { state.mode = :results }
  ui.label(" enter choose a repair   tab complete   ctrl+u clear   ctrl+c quit", style: muted)
}

fn result_keys(edit state: App) {
  if ui.is_pressed(:char('/')) or ui.is_pressed(:escape) { state.mode = :typing }
  if ui.is_pressed(:char('q')) { ui.quit() }
  if ui.is_pressed(:enter) or ui.is_pressed(:right) { state.open_selected() }
  if ui.is_pressed(:char('v')) { state.mode = :choosing_vehicle(VehicleChoice {}) }
  if state.scope is :like(vehicle, likeness) and ui.is_pressed(:char('w')) {
    state.set_scope(:like(vehicle, likeness.next()))
  }

  if ui.is_pressed(:char('d')) { state.mode = :choosing_distance("") }
  if ui.is_pressed(:char('+')) or ui.is_pressed(:char('=')) { state.lengthen() }
  if ui.is_pressed(:char('-')) { state.shorten() }

  widen = if state.scope is :all_trucks { "" } else { "   w widen" }
  ui.label(" enter open   / search   v vehicle{widen}   + - d distance   q quit", style: muted)
}

fn opened_keys(edit state: App) {
  if ui.is_pressed(:escape) or ui.is_pressed(:left) { state.mode = :results }
  if ui.is_pressed(:char('/')) { state.mode = :typing }
  if ui.is_pressed(:char('q')) { ui.quit() }
  ui.label(" ↑↓ scroll   esc back   / search   q quit", style: muted)
}

fn repair_list(edit state: App) {
  found = state.found
  if found.repairs.is_empty() {
    return ui.panel("Repairs", height: :fill, padding: (1, 0), () => ui.text(why_empty(state)))
  }

  attempts = found.repairs.sum(repair => repair.attempts.size).with_noun("attempt", "attempts")
  title =
    "Repairs, best record first: {attempts} in {found.cases.size.with_noun("episode", "episodes")}"
  ui.panel(title, height: :fill, padding: (1, 0), () => {
    is_active = state.mode is :results
    state.selected = ui.table_list(
      "repairs",
      repair_columns,
      found.repairs.size,
      state.selected,
      takes_focus: is_active,
      (row, column) => {
        repair = found.repairs[row]
        match column {
          0 => ui.text(repair.name())
          1 => count_cell(repair.held, :held)
          2 => count_cell(repair.failed, :failed)
          3 => count_cell(repair.undecided, :undecided)
          else => ui.label(repair.attempts.size.with_commas(), align: :right)
        }
      },
    )
  })
}

fn count_cell(count: Int, verdict: Verdict) {
  style = if count == 0 { muted } else { styles.of_verdict(verdict) }
  ui.label(count.with_commas(), style: style, align: :right)
}

fn why_empty(state: App) -> Text {
  in_period = state.period.describe().map(days => " in the period {days}") else ""
  if state.past.trucks.is_empty() { return "The history has no jobs{in_period} yet." }
  if state.search().terms.is_empty() {
    if in_period.is_empty() { return introduction }
    return "{introduction} Only the repairs{in_period} are counted."
  }

  if not state.found.cases.is_empty() {
    return "This fault is in the history, but no repair was recorded for it{in_period}."
  }

  if not in_period.is_empty() {
    more = if state.scope is :like(_, _) { "more trucks, " } else { "" }
    return "No repair was found for all of that{in_period}. Try a longer period, {more}or fewer words."
  }

  if state.scope is :like(_, _) {
    return "No episode on these trucks has all of that. Try more trucks, or fewer words."
  }

  "No episode has all of that. Put commas between symptoms, or try fewer words."
}

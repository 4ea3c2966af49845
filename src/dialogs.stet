// The dialogs that open over the list of repairs.
import extra/term_ui as ui
import extra/tui { Run }
import ./app { App, VehicleChoice }
import ./episodes { Distance }
import ./numbers
import ./similar { Model }
import ./styles { muted }

pub fn choose_vehicle(edit state: App, take choice: VehicleChoice) {
  ui.dialog("vehicle", "Which truck is in the bay?", width: :fixed(64), () => {
    before = choice.typed
    is_chosen =
      ui.text_input("filter", edit choice.typed, placeholder: "its name, make, model or engine")
    if choice.typed != before { choice.selected = 0 }

    // The row for all trucks has no model.
    var rows: List<Model?> = if choice.typed.is_blank() { [none] } else { [] }
    for model in similar.models(state.past.value, choice.typed) { rows.push(model) }
    ui.separator()
    choice.selected = ui.list(
      "models",
      rows.size,
      choice.selected,
      takes_focus: false,
      height: :fixed(10),
      at => model_row(rows[at]),
    )
    ui.label("↑↓ move   enter choose   esc cancel", style: muted)

    state.mode = :choosing_vehicle(choice)
    if ui.is_pressed(:escape) { state.mode = :results }
    if is_chosen and choice.selected < rows.size {
      state.set_scope(
        if rows[choice.selected] is some(model) {
          :like(model.vehicle, :model)
        } else {
          :all_trucks
        }
      )
      state.mode = :results
    }
  })
}

fn model_row(row: Model?) {
  model = row else return ui.label("All trucks")
  names = Run { text: "  {model.trucks.join(", ")}", style: muted }
  ui.styled_text([Run { text: model.vehicle.name() }, names], wraps: false)
}

pub fn choose_distance(edit state: App, take typed: Text) {
  ui.dialog("distance", "How far without the fault, in {state.unit}?", () => {
    is_done = ui.text_input("distance", edit typed, placeholder: state.distance.with_commas())
    distance = read_distance(typed)
    if distance is none and not typed.is_blank() {
      ui.label("Type a whole number above 0.", style: ui.theme().error)
    } else {
      ui.label("enter set   esc cancel", style: muted)
    }

    state.mode = :choosing_distance(typed)
    if ui.is_pressed(:escape) or (is_done and typed.is_blank()) { state.mode = :results }
    if is_done and distance is some(chosen) {
      state.set_distance(chosen)
      state.mode = :results
    }
  })
}

fn read_distance(typed: Str) -> Distance? { Distance.of(try numbers.read_whole(typed.trim())) }

// The screen of a repair that has been opened.
import extra/term_ui as ui
import extra/tui { Run, Style }
import ./app { App }
import ./episodes { Episode, Step }
import ./evidence { Evidence }
import ./findings { Case }
import ./history { Truck, Visit }
import ./ranking { Repair }
import ./styles { muted, strong }

pub fn show(state: App, opened: Evidence) {
  ui.panel(opened.repair.name(), height: :fill, padding: (1, 0), () => {
    ui.scroll_list("episodes", opened.cases.size + 1, item => ui.column(() => {
      if item == 0 { return summary(state, opened) }
      ui.label("")
      show_case(state, state.found.cases[opened.cases[item - 1]], opened.repair)
    }))
  })
}

fn summary(state: App, opened: Evidence) {
  repair = opened.repair
  ui.text(
    "{record(repair)}, in {opened.cases.size.with_noun("episode", "episodes")}.",
    style: strong,
  )
  if repair.parts.size > 1 {
    ui.text("These were replaced together, so that's the record of the set, and of no one part.")
    for part in repair.parts {
      if state.found.repairs.first_where(other => other.is_just(part)) is some(alone) {
        ui.text("By itself, {part} had {record(alone)}.")
      }
    }
  }

  if opened.companions.is_empty() { return }
  ui.label("")
  ui.text("For this fault, only ever replaced alongside something else:", style: Style {
    color: :magenta,
  })

  ui.column(
    padding: (2, 0),
    () => for companion in opened.companions {
      ui.text("{companion.part} (with {companion.replaced_with.join(", ")})")
    },
  )
}

fn record(repair: Repair) -> Text {
  attempts = repair.attempts.size.with_noun("attempt", "attempts")
  "{attempts}: {repair.held.with_commas()} held, {repair.failed.with_commas()} failed, "
    + "{repair.undecided.with_commas()} undecided"
}

fn show_case(state: App, found: Case, opened: Repair) {
  truck = state.past.trucks[found.truck]
  ui.text("{truck.name}  {truck.vehicle.name()}", style: Style { color: :cyan, bold: true })
  for at in evidence.timeline(found.episode, truck, state.distance) {
    visit = truck.visits[at]
    ui.row(gap: 2, () => {
      ui.column(width: :fixed(12), () => {
        ui.label("{visit.date}", style: muted, align: :right)
        ui.text(state.with_unit(visit.arrived), style: muted, align: :right)
      })

      ui.column(width: :fill, () => {
        match found.episode.steps.first_where(step => step.at == at) {
          some(step) => show_step(step, found.episode, truck, opened, state.unit)
          none => show_other_visit(visit)
        }

        if not visit.routine.is_empty() {
          ui.text("Routine: {visit.routine.join("; ")}", style: muted)
        }
      })
    })
  }
}

fn show_step(step: Step, episode: Episode, truck: Truck, opened: Repair, unit: Str) {
  visit = truck.visits[step.at]
  ui.styled_text([Run { text: complaint(visit) }, Run { text: job_numbers(visit), style: muted }])
  grounds = evidence.grounds(step, episode, truck, unit)
  if visit.parts.is_empty() { return ui.text("No repair: {grounds}") }

  style = styles.of_verdict(step.verdict)
  ui.styled_text([
    Run {
      text: visit.parts.join(" + "),
      style: Style { ..style, bold: visit.parts == opened.parts },
    },
    Run { text: ": {step.verdict.name}, {grounds}", style },
  ])
}

fn show_other_visit(visit: Visit) {
  reason = if visit.signs.is_empty() { "Other work" } else { "Another fault: {complaint(visit)}" }
  ui.text("{reason}{job_numbers(visit)}", style: muted)
  if not visit.parts.is_empty() or visit.routine.is_empty() {
    ui.text(visit.parts.join(" + "), style: muted)
  }
}

fn complaint(visit: Visit) -> Text { visit.signs.map(sign => sign.label).join(", ") }

fn job_numbers(visit: Visit) -> Text {
  if visit.job_numbers.is_empty() { "" } else { " (job {visit.job_numbers.join(", ")})" }
}

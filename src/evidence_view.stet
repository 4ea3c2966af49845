// The screen of a repair that has been opened.
import extra/term_ui as ui
import extra/tui { Run, Style }
import ./app { App }
import ./episodes { Episode, Step }
import ./evidence { Evidence }
import ./findings { Case }
import ./history { Truck, Visit }
import ./period { Period }
import ./ranking { Repair }
import ./styles { muted, strong }

pub fn show(state: App, opened: Evidence) {
  ui.panel(opened.repair.name(), height: :fill, padding: (1, 0), () => {
    ui.scroll_list("episodes", opened.cases.size + 1, item => ui.column(() => {
      if item == 0 { return summary(state, opened) }
      ui.label("")
      show_case(state, state.found.cases[opened.cases[item - 1]], opened.repair)
    }))
  })
}

fn summary(state: App, opened: Evidence) {
  repair = opened.repair
  in_period = if state.period.is_given() { " in this period" } else { "" }
  ui.text(
    "{record(repair)}, in {opened.cases.size.with_noun("episode", "episodes")}.",
    style: strong,
  )
  if repair.parts.size > 1 {
    ui.text("These were replaced together, so that's the record of the set, and of no one part.")
    for part in repair.parts {
      if state.found.repairs.first_where(other => other.is_just(part)) is some(alone) {
        ui.text("By itself{in_period}, {part} had {record(alone)}.")
      }
    }
  }

  if opened.companions.is_empty() { return }
  ui.label("")
  ui.text("For this fault{in_period}, only ever replaced alongside something else:", style: Style {
    color: :magenta,
  })

  ui.column(
    padding: (2, 0),
    () => for companion in opened.companions {
      ui.text("{companion.part} (with {companion.replaced_with.join(", ")})")
    },
  )
}

fn record(repair: Repair) -> Text {
  attempts = repair.attempts.size.with_noun("attempt", "attempts")
  "{attempts}: {repair.held.with_commas()} held, {repair.failed.with_commas()} failed, "
    + "{repair.undecided.with_commas()} undecided"
}

fn show_case(state: App, found: Case, opened: Repair) {
  truck = state.past.trucks[found.truck]
  ui.text("{truck.name}  {truck.vehicle.name()}", style: Style { color: :cyan, bold: true })
  for at in evidence.timeline(found.episode, truck, state.distance) {
    visit = truck.visits[at]
    ui.row(gap: 2, () => {
      ui.column(width: :fixed(12), () => {
        ui.label("{visit.date}", style: muted, align: :right)
        ui.text(state.with_unit(visit.arrived), style: muted, align: :right)
      })

      ui.column(width: :fill, () => {
        match found.episode.steps.first_where(step => step.at == at) {
          some(step) => show_step(step, found.episode, truck, opened, state)
          none => show_other_visit(visit)
        }

        if not visit.routine.is_empty() {
          ui.text("Routine: {visit.routine.join("; ")}", style: muted)
        }
      })
    })
  }
}

fn show_step(step: Step, episode: Episode, truck: Truck, opened: Repair, state: App) {
  visit = truck.visits[step.at]
  ui.styled_text([Run { text: complaint(visit) }, Run { text: job_numbers(visit), style: muted }])
  grounds = evidence.grounds(step, episode, truck, state.unit)
  if visit.parts.is_empty() { return ui.text("No repair: {grounds}") }

  style = styles.of_verdict(step.verdict)
  ui.styled_text([
    Run {
      text: visit.parts.join(" + "),
      style: Style { ..style, bold: visit.parts == opened.parts },
    },
    Run { text: ": {step.verdict.name}, {grounds}", style },
  ])

  if period_note(visit, state.period) is some(note) { ui.text(note, style: muted) }
}

// An episode is shown whole, and a visit's own date needn't be the one that its repair counts on.
fn period_note(visit: Visit, period: Period) -> Text? {
  if not visit.has_repair_in(period) {
    return "Not counted: made on {visit.repair_date}, outside the period"
  }

  if period.includes(visit.date) { none } else { "Counted: made on {visit.repair_date}" }
}

fn show_other_visit(visit: Visit) {
  reason = if visit.signs.is_empty() { "Other work" } else { "Another fault: {complaint(visit)}" }
  ui.text("{reason}{job_numbers(visit)}", style: muted)
  if not visit.parts.is_empty() or visit.routine.is_empty() {
    ui.text(visit.parts.join(" + "), style: muted)
  }
}

fn complaint(visit: Visit) -> Text { visit.signs.map(sign => sign.label).join(", ") }

fn job_numbers(visit: Visit) -> Text {
  if visit.job_numbers.is_empty() { "" } else { " (job {visit.job_numbers.join(", ")})" }
}

// The state of the interface, and what the user can do to it. It knows nothing about the screen.
import ./episodes { Distance }
import ./evidence { Evidence }
import ./findings { Findings }
import ./history { History }
import ./period { Period }
import ./search { Search }
import ./similar { Scope }
import ./suggestions { Vocabulary }

pub type Mode =
  | typing
  | results
  | opened(Frozen<Evidence>)
  | choosing_vehicle(VehicleChoice)
  | choosing_distance(Text)

pub data VehicleChoice { typed: Text = "", selected: Size = 0 }

// What + and - step through. Any other distance can be typed.
const round_distances: [Distance; 10] = [
  500, 1000, 2000, 5000, 10_000, 20_000, 30_000, 50_000, 100_000, 200_000,
]

// The state is copied at each key, so its large parts are frozen.
pub type App {
  pub readonly past: Frozen<History>,
  vocabulary: Frozen<Vocabulary>,
  pub readonly unit: Text,
  pub readonly typed: Text = "",
  pub readonly scope: Scope = :all_trucks,
  pub readonly distance: Distance,
  pub readonly period: Period,
  pub readonly found: Frozen<Findings>,
  pub readonly suggested: List<Text>,
  pub mode: Mode = :typing,
  pub selected: Size = 0,
}
  // The list is never left over from another search, truck or distance, and always keeps to the
  // period.
  claim @found.value
    == findings.find(@past.value, Search.read(@typed, @past.glossary), @scope, @distance, @period)

pub fn App.new(
  take past: History,
  distance: Distance,
  unit: Str,
  period: Period = Period {},
) -> App {
  vocabulary = Frozen.of(Vocabulary.of_history(past))
  found =
    Frozen.of(findings.find(past, Search.read("", past.glossary), :all_trucks, distance, period))
  suggested = suggestions.for_typed("", vocabulary.value, found.value, past)
  App { past: Frozen.of(past), vocabulary, distance, period, unit, found, suggested }
}

pub fn App.search(self) -> Search { Search.read(@typed, @past.glossary) }

pub fn App.added_wordings(self) -> List<Text> { search.added_wordings(@typed, @past.glossary) }

pub fn App.set_typed(edit self, typed: Str) { @ask(typed, @scope, @distance) }

pub fn App.accept_suggestion(edit self) {
  if @suggested.first() is some(label) {
    @set_typed(suggestions.accept(@typed, label, @past.glossary))
  }
}

pub fn App.set_scope(edit self, scope: Scope) { @ask(@typed, scope, @distance) }

// The selection follows its repair, so that the user can watch how that one's record changes.
pub fn App.set_distance(edit self, distance: Distance) {
  before = @found
  row = @selected
  @ask(@typed, @scope, distance)
  watched = before.repairs.get(row) else return
  @selected = @found.repairs.find_where(repair => repair.parts == watched.parts) else 0
}

pub fn App.lengthen(edit self) {
  if round_distances.first_where(step => step > @distance) is some(step) { @set_distance(step) }
}

pub fn App.shorten(edit self) {
  if round_distances.last_where(step => step < @distance) is some(step) { @set_distance(step) }
}

pub fn App.open_selected(edit self) {
  repair = @found.repairs.get(@selected) else return
  @mode = :opened(Frozen.of(evidence.gather(repair, @found.value, @past.value, @period)))
}

fn App.ask(edit self, typed: Str, scope: Scope, distance: Distance) {
  @typed = typed
  @scope = scope
  @distance = distance
  @found = Frozen.of(
    findings.find(@past.value, Search.read(@typed, @past.glossary), @scope, @distance, @period)
  )
  @suggested = suggestions.for_typed(@typed, @vocabulary.value, @found.value, @past.value)
  @selected = 0
}

pub fn App.with_unit(self, distance: Int) -> Text { "{distance.with_commas()} {@unit}" }

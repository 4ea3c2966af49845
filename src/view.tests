// A Session runs the view with no terminal.
import extra/tui { Frame }
import ./helpers { small_history }

const down = "\x1b[B"
const escape = "\x1b"

fn render(edit session: ui.Session, edit state: App) -> Frame {
  session.render((edit provider) => with ui.View = edit provider { show(edit state) })
}

fn frame_after(groups: [Str]) -> Frame {
  var state = App.new(small_history(), 10_000, "km"), session = ui.Session.new((80, 40))
  for keys in groups { session.send_keys(keys) }
  render(edit session, edit state)
}

// Leaves out the borders and the spacing.
fn squeezed(text: Str) -> Text { text.replace("│", " ").words().list().join(" ") }

fn screen_after(groups: [Str]) -> Text { squeezed(frame_after(groups).text()) }

test "typing lists the repairs, with how each one did" {
  screen = screen_after(["keeps losing power"])
  expect screen.contains("6 attempts in 4 episodes")
  expect screen.contains(
    "Repair Held Failed Undecided Attempts boost hose 2 0 1 3 boost hose + turbo 1 0 0 1 fuel filter 0 2 0 2"
  )
}

test "the arrows choose a repair" {
  expect squeezed(ui.highlighted_text(frame_after(["power\r", down, down])))
    == "fuel filter 0 2 0 2"
}

test "the search can be narrowed afterward" {
  expect screen_after(["power\r", "/", ", P0299"]).contains("3 attempts in 2 episodes")
}

test "an empty list says why" {
  expect screen_after([]).contains("Type what's wrong")
  expect screen_after(["flat tire"]).contains("No episode has all of that")
}

test "q is a letter in the search box, and quits from the list" {
  var state = App.new(small_history(), 10_000, "km"), session = ui.Session.new((80, 24))
  session.send_keys("squeal{escape}")
  _ = render(edit session, edit state)
  expect state.typed == "squeal" and not session.has_quit()
  session.send_keys("q")
  _ = render(edit session, edit state)
  expect session.has_quit()
}

import ../land { Place }
import ../sample

const up = "\x1b[A"
const left = "\x1b[D"

// The program with no terminal.
type Desk { state: App, session: ui.Session }

fn Desk.new(size: (Int, Int) = (80, 24)) -> Desk {
  Desk { state: App { map: sample.map() }, session: ui.Session.new(size) }
}

// Types the keys, and returns the text on the screen.
fn Desk.press(edit self, typed: Str) -> ignorable Text {
  @session.send_keys(typed, uses_alt: false)
  @session.render((edit provider) => with ui.View = edit provider { show(edit @state) }).text()
}

test "roads join up, and the map grows with the terminal" {
  var small = Desk((60, 24)), large = Desk((140, 44))
  expect small.press("").contains("╩×══╦══⌂╬")
  expect large.press("").contains("╩×══════╦════⌂══╬")
}

test "a terminal that's too small says so" {
  var desk = Desk((40, 10))
  expect desk.press("").contains("The county needs a terminal")
}

test "the cursor stops at the edge" {
  var desk = Desk()
  desk.press(up.repeat(12) + left.repeat(15))
  expect desk.state.cursor == Place(0, 0)
}

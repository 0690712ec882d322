import ../fleet { Fleet }
import ../land { Land, Place }
import ../response { Verdict }
import ../testing/desk { Desk, first_call }

// Reads a time such as 12:05.
fn seconds_in(text: Str) -> Int? {
  (minutes, seconds) = text.cut(':')
  60 * (try minutes.to_int()) + (try (try seconds).to_int())
}

test "the screen follows an engine to its call" {
  var desk = first_call()
  kind = desk.state.county.recent[0].1.ticket.call.kind.title
  alerted = desk.pass(59)
  expect alerted.contains("1 pumper A turning out") and alerted.lines()[1].starts_with("A1//!■")
  expect alerted.contains("Response here: no engine is free now, 4:00 with every engine at home.")
  expect desk.pass(1).contains("1 pumper A to {kind}")
  expect desk.pass(359).lines()[1].starts_with("A//1!■")
  arrived = desk.pass(1)
  expect arrived.contains("1 pumper A at {kind}") and arrived.lines()[1].starts_with("A///!1")
}

test "a call that's waiting is on the map and in the sidebar" {
  var desk = Desk(), drawn = Land()
  drawn.square(Place(0, 0)).zone = :crash_spot
  desk.state.county = County(drawn, Fleet(), 1)
  shown = desk.pass(100 * clock.day)
  expect shown.lines()[1].starts_with("!×")
  expect shown.contains("! {desk.state.county.years[0].calls} waiting: crash")
}

test "the sidebar shows each response as its waiting, turnout and drive, with its verdict" {
  var desk = Desk()
  for place in land.places[..200] { desk.state.county.set_zone(place, :downtown) }
  var verdicts = Set<Verdict>(), has_waited = false
  for _ in 0..24 {
    lines = desk.pass(clock.hour).lines()
    at = lines.find_where(line => line.contains("#")) else continue
    (number, sent) = desk.state.county.recent[0]
    (_, some(sum)) = lines[at].cut_text("#{number} ") else panic("it names the engine")
    times = sum.trim().replace("=", "+").split('+').map(part => seconds_in(part) else -1)
    whole = sent.waiting + sent.turnout + sent.driving
    expect times == [sent.waiting, sent.turnout, sent.driving, whole]
    expect lines[at - 1].trim().ends_with(sent.verdict().title)
    verdicts.add(sent.verdict())
    has_waited = has_waited or sent.waiting > 0
  }

  expect verdicts.size == 3 and has_waited
}

test "the sidebar shows the total of a long wait" {
  var desk = Desk()
  desk.state.county.advance_to(41 * clock.day + 21 * clock.hour + 30 * clock.minute)
  shown = desk.press("")
  expect shown.contains("#5 106:50+0:00+22:54") and shown.contains("=129:44")
}

import io
import system { FakeDisk }
import ../land { Place }
import ../report { Report }
import ../sample
import ../testing/counties { small_county }
import ../testing/desk { Choices, Desk }
import ../testing/key

with Fs, Disk, FileInfo, FileControl = FakeDisk.new()

// Opens each of the screens in turn, with a trial whose plan isn't today's.
fn any_screen() -> Desk {
  var desk = Desk()
  desk.state.county = small_county()
  desk.add_trials([Report()])
  desk.state.county.set_ground(Place(0, 1), :road)
  desk.press(each(key.ways_off_the_map + ["", key.tab_to('A')]))
  desk
}

fn Desk.twin(self) -> Desk {
  var other = Desk()
  other.state = @state
  other
}

fn Desk.expect_same_screen_as(edit self, edit other: Desk) {
  expect @press("") == other.press("") and @state.county.plan() == other.state.county.plan()
  expect @state.mode == other.state.mode and @state.cursor == other.state.cursor
}

test "the cursor stops at the edge" {
  var desk = Desk()
  desk.press(key.up.repeat(12) + key.left.repeat(15))
  expect desk.state.cursor == Place(0, 0)
}

test "no run of keys panics" (choices: Choices, is_blank: Bool) {
  set_time_limit(120s)
  var desk = Desk()
  desk.state.county = if is_blank { sample.blank(1) } else { small_county() }
  desk.press(key.tab_to('A'))
  for choice in choices {
    events = desk.session.active_events()
    desk.session.send_event(events[choice % events.size])
    desk.session.advance(50ms)
    expect desk.press("").starts_with("Year")
  }
}

test "no key is lost for coming straight after Esc" {
  set_time_limit(120s)
  var desk = any_screen(), escaped = desk.twin()
  escaped.press(key.escape)
  for event in escaped.session.active_events() {
    :key(:char(typed), _) = event else continue
    var at_once = desk.twin(), apart = desk.twin()
    at_once.press(key.escape + "{typed}" + key.next_kind)
    io.remove("county-1.plan")
    for keys in [key.escape, "{typed}", key.next_kind] { apart.press(keys) }
    at_once.expect_same_screen_as(edit apart)
  }
}

test "an arrow that's split does no more than Esc" {
  var split = any_screen(), escaped = split.twin()
  split.press(key.escape)
  escaped.press(key.escape)
  split.press(each("[", "O") + each("A", "B", "C", "D"))
  split.expect_same_screen_as(edit escaped)
}

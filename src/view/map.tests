import extra/tui { Color, Run }
import ../clock
import ../coverage { Reach }
import ../land { Ground, Square }
import ../response { Target }
import ../sample
import ../testing/desk { Desk }
import ../testing/key

const middle = Place(5, 5)

// Each cell of the middle square, as a terminal with no colors shows it.
fn without_colors(map: Land, scale: Scale, band: Band) -> List<(Char, Style)> {
  var frame = Frame.new((scale.columns(), scale.rows()))
  draw_square(edit frame, scale, map, middle, band, has_cursor: false)
  (left, top) = (middle.column * scale.width, middle.row * scale.height)
  var cells = List<(Char, Style)>()
  for line in frame.runs()[top..top + scale.height] {
    row = line.flat_map(
      run => run.text.char_list()
        .map(char => (char, Style { ..run.style, color: :usual, background: :usual }))
    )
    cells.extend(row[left..left + scale.width])
  }

  cells
}

// The background of each cell of a line.
fn backgrounds(line: [Run]) -> List<Color> {
  line.flat_map(run => List.filled(run.text.char_count(), run.style.background))
}

// The color that the legend shows before a title.
fn legend_color(frame: Frame, title: Str) -> Color {
  row = 1 + land.rows
  (lead, some(_)) = frame.text().lines()[row].cut_text(" {title}") else panic("no {title}")
  backgrounds(frame.runs()[row])[lead.char_count() - 1]
}

fn legend_title(reach: Reach, target: Int) -> Text {
  quick = target - 3
  if reach.seconds is some(seconds) and seconds <= quick * 60 { return "within {quick} min" }
  if reach.seconds is some(seconds) and seconds <= target * 60 { return "within {target}" }
  if reach.best_case is some(best) and best <= target * 60 { "gap: engines out" } else { "too far" }
}

test "a gap on a street of homes shows on a terminal with no colors" {
  var map = Land()
  map.square(middle) = Square { ground: :road, zone: :homes }
  expect without_colors(map, smallest_scale, :gap) != without_colors(map, smallest_scale, :covered)
}

test "covered, a gap and too far all look different with no colors, whatever is on the square" {
  var map = Land()
  around = each(Ground.field, :road)
  for place in land.places { map.square(place).ground = around }
  zones: List<Zone?> = [none, :homes, :downtown, :farms, :woods, :crash_spot]
  map.square(middle) = Square { ground: each(Ground.all), zone: each(zones) }
  (one, other) = each(
    (Band.well_covered, Band.gap),
    (:well_covered, :too_far),
    (:covered, :gap),
    (:covered, :too_far),
    (:gap, :too_far),
  )
  for scale in scales {
    expect without_colors(map, scale, one) != without_colors(map, scale, other)
  }
}

test "roads join up, and the map grows with the terminal" {
  var small = Desk(), large = Desk((140, 44))
  expect small.press("").contains("╩×══╦══⌂╬")
  expect large.press("").contains("╩×══════╦════⌂══╬")
}

test "a gap opens when an engine is called out" {
  var desk = Desk()
  quiet = desk.press(key.faster.repeat(2))
  expect quiet.contains("A1") and quiet.contains("3 pumper B ready") and not quiet.contains("///")
  busy = desk.watch_for("3 pumper B at")
  expect busy.contains("///") and busy.contains(" #3 0:00+")
}

test "a standby move closes the gap" {
  var desk = Desk()
  desk.press(key.faster)
  expect desk.watch_for("1 pumper A shifting to C").contains("///")
  desk.state.cursor = Place(22, 13)
  expect desk.watch_for("1 pumper A standby at C").contains("Response here: 1:00 now")
}

test "the map shows the coverage for one kind of call at a time" {
  var desk = Desk()
  desk.state.cursor = Place(9, 7)
  expect desk.press("").contains("Response here: 1:00 now")
  expect desk.press(key.next_kind.repeat(4)).contains("wildfire:")
    and not desk.press("").contains("here: 1:00 now")
  expect desk.press(key.next_kind).contains("medical:")
}

test "each square has the legend's color for a call there now" (
  seed: Int,
  minutes: u16,
  kind: CallKind,
  target: Target,
) {
  var desk = Desk()
  desk.state.county = sample.start(seed)
  desk.state.county.advance_to(minutes * clock.minute)
  desk.state.shown_kind = kind
  desk.state.county.set_target(target)
  frame = desk.frame()
  titles: List<Text> = ["within {target - 3} min", "within {target}", "gap: engines out", "too far"]
  colors = Map.of(titles, title => ("{title}", legend_color(frame, title)))
  expect Set.of(colors.values().map(color => "{color}")).size == 4

  cover = Coverage(desk.state.county, kind)
  cells = frame.runs().map(line => backgrounds(line))
  markers = [theme.station, theme.alarm, theme.free_engine, theme.busy_engine]
  for place in land.places {
    if place == desk.state.cursor { continue }
    for cell in cells[1 + place.row][2 * place.column..2 * place.column + 2] {
      if markers.any(marker => marker.background == cell) { continue }
      expect (place, colors.get(legend_title(cover.at(place), target))) == (place, cell)
    }
  }
}

// In the palette of 256, 28 and 22 are greens, 124 is a red and 235 is a gray.
test "the legend has the colors that the help names" {
  (title, color) = each(("within 7 min", 28), ("within 10", 22), ("gap", 124), ("too far", 235))
  var desk = Desk()
  expect legend_color(desk.frame(), title) == :numbered(u8(color))
}

test "a river shows its coverage" {
  var desk = Desk()
  desk.state.county.set_ground(Place(9, 6), :water)
  frame = desk.frame()
  expect frame.text().lines()[1 + 6].char_list()[2 * 9] == '~'
  expect backgrounds(frame.runs()[1 + 6])[2 * 9] == legend_color(frame, "within 7 min")
}

test "a square recolors at once while paused, and keeps its time" {
  var desk = Desk()
  desk.press(key.pause)
  square = Place(15, 4)
  for (keys, color) in [
    (key.raise_target, 28),
    (key.lower_target, 22),
    (key.lower_target.repeat(2), 22),
    (key.lower_target, 235),
  ] {
    desk.state.cursor = Place(0, 0)
    desk.session.send_keys(keys, uses_alt: false)
    cells = backgrounds(desk.frame().runs()[1 + square.row])
    expect cells[2 * square.column] == :numbered(u8(color))
    desk.state.cursor = square
    expect desk.press("").contains("Response here: 8:00 now")
  }
}

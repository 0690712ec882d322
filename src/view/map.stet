// Draws the county, at the largest scale that fits.
import extra/tui { Frame, Style }
import ../app { App }
import ../calls { CallKind }
import ../county { County }
import ../coverage { Coverage }
import ../land { Direction, Land, Place, Zone }
import ../plan { Plan }
import ../report { Report }
import ../response { Verdict }
import ./theme { Band }

// How many cells of the terminal one square takes.
pub data Scale { width: Size, height: Size }

pub const smallest_scale = Scale { width: 2, height: 1 }
const scales = [Scale { width: 4, height: 2 }, Scale { width: 3, height: 1 }, smallest_scale]

// It's reversed so that it shows on a terminal with no colors.
const cursor_style = Style { color: :numbered(51), background: :numbered(16), reverse: true }

// These are indexed by a bit for each direction in which the road goes on.
const road_symbols: List<Char> = "•│─└││┌├─┘─┴┐┤┬┼".char_list()
const highway_symbols: List<Char> = "═║═╚║║╔╠═╝═╩╗╣╦╬".char_list()

pub table zone_symbol(zone: Zone) -> Str {
  :homes      => "⌂"
  :downtown   => "■"
  :farms      => "≡"
  :woods      => "♣"
  :crash_spot => "×"
}

pub fn Scale.columns(self) -> Size { @width * land.columns }
pub fn Scale.rows(self) -> Size { @height * land.rows }

pub fn scale_for(columns: Int, rows: Int) -> Scale? {
  scales.first_where(scale => scale.columns() <= columns and scale.rows() <= rows)
}

// Writes on a square's top row, starting `offset` cells from its left.
fn Scale.put(self, edit frame: Frame, place: Place, offset: Int, text: Str, style: Style) {
  frame.put(place.column * @width + offset, place.row * @height, text, style)
}

fn is_paved_toward(map: Land, place: Place, direction: Direction) -> Bool {
  place.neighbor(direction) is some(next) and map.square(next).ground.is_paved()
}

// A road meets its neighbors in the square's top left cell, and runs east and south from there.
fn draw_road(edit frame: Frame, scale: Scale, map: Land, place: Place, style: Style) {
  is_highway = map.square(place).ground is :highway
  (symbols, across, down) = if is_highway {
    (highway_symbols, "═", "║")
  } else {
    (road_symbols, "─", "│")
  }

  exits = Direction.all.sum(way => if is_paved_toward(map, place, way) { 1 << Int(way) } else { 0 })
  scale.put(edit frame, place, 0, "{symbols[exits]}", style)
  if is_paved_toward(map, place, :east) {
    scale.put(edit frame, place, 1, across.repeat(scale.width - 1), style)
  }

  if is_paved_toward(map, place, :south) {
    for line in 1..scale.height {
      frame.put(place.column * scale.width, place.row * scale.height + line, down, style)
    }
  }
}

fn draw_square(
  edit frame: Frame,
  scale: Scale,
  map: Land,
  place: Place,
  band: Band,
  has_cursor: Bool,
) {
  square = map.square(place)

  // Water can be marked for calls like any other square, so it shows its coverage too.
  (fill, colors) = if square.ground is :water {
    ("~", Style { ..band.style(), color: :numbered(75) })
  } else {
    (band.fill, band.style())
  }

  base = if has_cursor { cursor_style } else { colors }
  for line in 0..scale.height {
    frame.put(
      place.column * scale.width,
      place.row * scale.height + line,
      fill.repeat(scale.width),
      base,
    )
  }

  ink = if has_cursor { base } else { Style { ..base, color: :numbered(250) } }
  if square.ground.is_paved() { draw_road(edit frame, scale, map, place, ink) }
  if square.zone is some(zone) {
    bright = if has_cursor { base } else { Style { ..base, color: :numbered(229) } }
    scale.put(edit frame, place, 1, zone_symbol(zone), bright)
  }
}

// A station or an alarm takes a square's first cell, and an engine takes its second.
data Marker { place: Place, offset: Int, text: Text, style: Style }

// Later markers cover earlier ones.
fn markers(running: County) -> List<Marker> {
  var found = List<Marker>(), alarms = Set<Place>()
  for kind in CallKind.all {
    for ticket in running.waiting.queue(kind) { alarms.add(ticket.call.place) }
  }

  for engine in reverse running.fleet.engines {
    place = running.fleet.place_of(engine, running.now)
    found.push(Marker {
      place,
      offset: 1,
      text: "{engine.number}",
      style: theme.engine_style(engine),
    })

    if engine.duty is :on_call(job) { alarms.add(job.call.place) }
  }

  for place in alarms {
    found.push(Marker { place, offset: 0, text: "!", style: theme.alarm })
  }

  for letter, station in running.fleet.stations {
    style = if alarms.has(station.place) { theme.alarm } else { theme.station }
    found.push(Marker { place: station.place, offset: 0, text: "{letter}", style })
  }

  found
}

pub fn draw(edit frame: Frame, scale: Scale, state: App, cover: Coverage) {
  // The map judges by the target that a call would be given now.
  claim before theme.band_for(_, target) { target == state.county.target }

  for place in land.places {
    band = theme.band_for(cover.at(place), state.county.target)
    draw_square(edit frame, scale, state.county.map, place, band, place == state.cursor)
  }

  for marker in markers(state.county) {
    style = if marker.place == state.cursor { cursor_style } else { marker.style }
    scale.put(edit frame, marker.place, marker.offset, marker.text, style)
  }
}

// Writes on each square how many of a report's calls from there had this verdict.
pub fn draw_counts(edit frame: Frame, scale: Scale, shown: Plan, report: Report, verdict: Verdict) {
  for place in land.places {
    draw_square(edit frame, scale, shown.map, place, :too_far, has_cursor: false)
    if shown.fleet.letter_at(place) is some(letter) {
      scale.put(edit frame, place, 0, "{letter}", theme.station)
    }

    count = report.at(place).of(verdict)
    if count == 0 { continue }
    text = if "{count}".size > scale.width { "++" } else { "{count}" }

    // Neighbors alternate, as on a chessboard, so that their digits don't run together.
    style = Style {
      ..theme.verdict_style(verdict),
      underline: (place.column + place.row) % 2 == 0,
      reverse: true,
    }

    scale.put(edit frame, place, 0, text.pad_start(scale.width), style)
  }
}

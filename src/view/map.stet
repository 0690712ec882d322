// Draws the county, at the largest scale that fits.
import extra/tui { Frame, Style }
import ../land { Direction, Land, Place, Zone }

// How many cells of the terminal one square takes.
pub data Scale { width: Size, height: Size }

pub const smallest_scale = Scale { width: 2, height: 1 }
const scales = [Scale { width: 4, height: 2 }, Scale { width: 3, height: 1 }, smallest_scale]

// These are indexed by a bit for each direction in which the road goes on.
const road_symbols: List<Char> = "•│─└││┌├─┘─┴┐┤┬┼".char_list()
const highway_symbols: List<Char> = "═║═╚║║╔╠═╝═╩╗╣╦╬".char_list()

pub table zone_symbol(zone: Zone) -> Str {
  :homes      => "⌂"
  :downtown   => "■"
  :farms      => "≡"
  :woods      => "♣"
  :crash_spot => "×"
}

pub fn Scale.columns(self) -> Size { @width * land.columns }
pub fn Scale.rows(self) -> Size { @height * land.rows }

pub fn scale_for(columns: Int, rows: Int) -> Scale? {
  scales.first_where(scale => scale.columns() <= columns and scale.rows() <= rows)
}

// Writes on a square's top row, starting `offset` cells from its left.
fn Scale.put(self, edit frame: Frame, place: Place, offset: Int, text: Str, style: Style) {
  frame.put(place.column * @width + offset, place.row * @height, text, style)
}

fn is_paved_toward(map: Land, place: Place, direction: Direction) -> Bool {
  place.neighbor(direction) is some(next) and map.square(next).ground.is_paved()
}

// A road meets its neighbors in the square's top left cell, and runs east and south from there.
fn draw_road(edit frame: Frame, scale: Scale, map: Land, place: Place, style: Style) {
  is_highway = map.square(place).ground is :highway
  (symbols, across, down) = if is_highway {
    (highway_symbols, "═", "║")
  } else {
    (road_symbols, "─", "│")
  }

  exits = Direction.all.sum(way => if is_paved_toward(map, place, way) { 1 << Int(way) } else { 0 })
  scale.put(edit frame, place, 0, "{symbols[exits]}", style)
  if is_paved_toward(map, place, :east) {
    scale.put(edit frame, place, 1, across.repeat(scale.width - 1), style)
  }

  if is_paved_toward(map, place, :south) {
    for line in 1..scale.height {
      frame.put(place.column * scale.width, place.row * scale.height + line, down, style)
    }
  }
}

fn draw_square(edit frame: Frame, scale: Scale, map: Land, place: Place, has_cursor: Bool) {
  square = map.square(place)
  fill = if square.ground is :water { "~" } else { " " }
  style = Style { reverse: has_cursor }
  for line in 0..scale.height {
    frame.put(
      place.column * scale.width,
      place.row * scale.height + line,
      fill.repeat(scale.width),
      style,
    )
  }

  if square.ground.is_paved() { draw_road(edit frame, scale, map, place, style) }
  if square.zone is some(zone) { scale.put(edit frame, place, 1, zone_symbol(zone), style) }
}

pub fn draw(edit frame: Frame, scale: Scale, map: Land, cursor: Place) {
  for place in land.places { draw_square(edit frame, scale, map, place, place == cursor) }
}

import ../land { Ground, Square }

const middle = Place(5, 5)

// Each cell of the middle square, as a terminal with no colors shows it.
fn without_colors(map: Land, scale: Scale, band: Band) -> List<(Char, Style)> {
  var frame = Frame.new((scale.columns(), scale.rows()))
  draw_square(edit frame, scale, map, middle, band, has_cursor: false)
  (left, top) = (middle.column * scale.width, middle.row * scale.height)
  var cells = List<(Char, Style)>()
  for line in frame.runs()[top..top + scale.height] {
    row = line.flat_map(
      run => run.text.char_list()
        .map(char => (char, Style { ..run.style, color: :usual, background: :usual }))
    )
    cells.extend(row[left..left + scale.width])
  }

  cells
}

test "a gap on a street of homes shows on a terminal with no colors" {
  var map = Land()
  map.square(middle) = Square { ground: :road, zone: :homes }
  expect without_colors(map, smallest_scale, :gap) != without_colors(map, smallest_scale, :covered)
}

test "covered, a gap and too far all look different with no colors, whatever is on the square" {
  var map = Land()
  around = each(Ground.field, :road)
  for place in land.places { map.square(place).ground = around }
  zones: List<Zone?> = [none, :homes, :downtown, :farms, :woods, :crash_spot]
  map.square(middle) = Square { ground: each(Ground.all), zone: each(zones) }
  (one, other) = each(
    (Band.well_covered, Band.gap),
    (:well_covered, :too_far),
    (:covered, :gap),
    (:covered, :too_far),
    (:gap, :too_far),
  )
  for scale in scales {
    expect without_colors(map, scale, one) != without_colors(map, scale, other)
  }
}

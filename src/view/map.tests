import ../land { Square }

const middle = Place(5, 5)

// Each cell of the middle square, as a terminal with no colors shows it.
fn without_colors(map: Land, scale: Scale, band: Band) -> List<(Char, Style)> {
  var frame = Frame.new((scale.columns(), scale.rows()))
  draw_square(edit frame, scale, map, middle, band, has_cursor: false)
  (left, top) = (middle.column * scale.width, middle.row * scale.height)
  var cells = List<(Char, Style)>()
  for line in frame.runs()[top..top + scale.height] {
    row = line.flat_map(
      run => run.text.char_list()
        .map(char => (char, Style { ..run.style, color: :usual, background: :usual }))
    )
    cells.extend(row[left..left + scale.width])
  }

  cells
}

test "a gap on a street of homes shows on a terminal with no colors" {
  var map = Land()
  map.square(middle) = Square { ground: :road, zone: :homes }
  expect without_colors(map, smallest_scale, :gap) != without_colors(map, smallest_scale, :covered)
}

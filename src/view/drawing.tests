// Drawing roads and marking calls with the pen.
import ../land { Place }
import ../testing/desk { Desk }
import ../testing/key

test "the pen draws only while it's down, and a new road shortens the response" {
  var desk = Desk()
  expect desk.press("").contains("Response here: 5:24 now")
  expect desk.press(key.draw_roads + key.lower_pen).contains("Response here: 4:18 now")
  desk.press(key.down + key.highway + key.down)
  desk.press(key.lift_pen + key.down + key.escape + key.right)
  grounds = List.filled_by(4, at => desk.state.county.map.square(Place(13, 9 + at)).ground)
  expect grounds == [:road, :highway, :highway, :field] and desk.state.mode is :watching
}

test "calls can be marked and erased" {
  var desk = Desk()
  expect desk.press(key.mark_calls + key.downtown + key.lower_pen)
    .contains("Here: field, downtown (120 calls a year).")
  expect desk.press(key.erase).contains("Here: field.")
}

test "changing the palette lifts the pen" {
  var desk = Desk()
  desk.press(key.pause + key.draw_roads + key.highway + key.lower_pen + key.down)
  shown = desk.press(key.mark_calls + key.down)
  expect shown.contains("■ downtown") and shown.contains("Enter put the pen down")
  expect shown.contains("Here: field.")
  for _ in 0..2 { expect desk.press(key.up).contains("Here: highway.") }
}

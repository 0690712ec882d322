// What the planner is doing. This module knows nothing about the screen or the keys.
import ./land { Direction, Land, Place }

pub data App { map: Land, cursor: Place = Place(land.columns / 2, land.rows / 2) }

pub fn App.move_cursor(edit self, direction: Direction) {
  @cursor = @cursor.neighbor(direction) else return
}

// The county's map: a grid of squares, each with a surface and perhaps a source of calls.
import bytes { Bytes }

// A square is half a mile across. At this size the whole county fits a terminal of 80 by 24.
pub const columns = 26
pub const rows = 18
pub const square_count = columns * rows

pub type Column = Int where 0 <= it < columns
pub type Row = Int where 0 <= it < rows
pub type SquareIndex = Int where 0 <= it < square_count
pub data Place { column: Column, row: Row }

pub table Direction | across: Int | down: Int {
  north             | 0           | -1
  east              | 1           | 0
  south             | 0           | 1
  west              | -1          | 0
}

// Every square can be crossed, by farm track or by ferry if need be, so no edit of the map strands
// an engine or cuts off a call.
pub table Ground | crossing_seconds: u16 {
  road           | 48
  highway        | 30
  water          | 600
  field          | 180
}

// A kind of place where calls tend to arise.
pub table Zone | title: Str {
  homes        | "homes"
  downtown     | "downtown"
  farms        | "farms"
  woods        | "woods"
  crash_spot   | "crash spot"
}

pub data Square { ground: Ground = :field, zone: Zone? = none }
pub type Land { squares: [Square; square_count] }
pub Land is Bytes

// Every place, in reading order.
pub const places: List<Place> = List.filled_by(square_count, index => Place.at(index))

pub fn Place.new(column: Column, row: Row) -> Place { Place { column, row } }
pub fn Place.at(index: SquareIndex) -> Place { Place(index % columns, index / columns) }

pub fn Place.index(self) -> SquareIndex {
  claim Place.at(result) == self

  @row * columns + @column
}

// Returns none at the edge of the map.
pub fn Place.neighbor(self, direction: Direction) -> Place? {
  Place(try Column.of(@column + direction.across), try Row.of(@row + direction.down))
}

pub fn Ground.is_paved(self) -> Bool { self is :road | :highway }

// Open fields, where nothing happens.
pub fn Land.new() -> Land { Land { squares: [Square {}; square_count] } }

pub fn Land.square(self, place: Place) -> edit Square { @squares[place.index()] }

// Each square's ground, in reading order.
pub fn Land.grounds(self) -> List<Ground> { @squares.map(square => square.ground) }

test "the map doesn't wrap around at its edges" {
  expect Place(0, 0).neighbor(each(Direction.north, :west)) is none
  expect Place(25, 17).neighbor(each(Direction.south, :east)) is none
  expect Place(3, 4).neighbor(:south) == Place(3, 5)
}

// Says what the reader makes of a text, for the tests of each part of the notation.
import geometry/grid { Player }
import geometry/positions { Position }
import ./reader { read_record }
import ./writing { Marks }

pub fn read_position(text: Str) -> Position { read_record(text).final_position }

pub fn blamed_line(text: Str) -> Int? {
  _ = read_position(text) catch :at_line(number, _) { return number }
  none
}

pub fn marks_of(position: Position) -> Marks {
  var marks: Marks = [none; 121]
  for player in Player.all {
    for cell in position.stones(player).list() { marks[cell] = player }
  }

  marks
}

// Lets a test write a day's actions as letters.
import ./game { Action, Game }

table action_of(letter: u8) -> Action {
  '<'  => :left
  '>'  => :right
  '^'  => :up
  'v'  => :down
  't'  => :tap
  'p'  => :pry
  'b'  => :set_prop
  'e'  => :leave
  else => :wait
}

pub fn played(start: Game, letters: Str) -> Game {
  var current = start
  for letter in letters.bytes { current = current.after(action_of(letter)) }
  current
}

// Lets a test write a day's actions as letters.
import ./action { Action }
import ./game { Game }

table action_of(letter: u8) -> Action {
  '<'  => :left
  '>'  => :right
  '^'  => :up
  'v'  => :down
  't'  => :tap
  'p'  => :pry
  'b'  => :set_prop
  'd'  => :put_down
  'w'  => :winch
  'g'  => :gather
  'e'  => :leave
  else => :wait
}

pub fn played(start: Game, letters: Str) -> Game {
  var current = start
  for letter in letters.bytes { current = current.after(action_of(letter)) }
  current
}

// The game once she has waited until the creaking stops or the day ends.
pub fn waited_out(start: Game) -> Game {
  var current = start
  while current.ending is none and not current.creaking().is_empty() {
    current = current.after(:wait)
  }

  current
}

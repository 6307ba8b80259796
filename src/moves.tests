// Lets a test start a day, and write its actions as letters.
import ./action { Action }
import ./game { Game }
import ./house { Place }
import ./mansion
import ./sketch { house_of, weakened }

table action_of(letter: u8) -> Action? {
  '<'  => :left
  '>'  => :right
  '^'  => :up
  'v'  => :down
  't'  => :tap
  'p'  => :pry
  'b'  => :set_prop
  'd'  => :put_down
  'w'  => :winch
  'g'  => :gather
  'e'  => :leave
  '.'  => :wait
  else => none
}

pub fn played(start: Game, letters: Str) -> Game {
  var current = start
  for letter in letters.bytes {
    // A failure wouldn't do, since some tests catch those to skip a move that's refused.
    current = current.after(action_of(letter) else panic("no action is written {Char(letter)}"))
  }

  current
}

// The game once she has waited until the creaking stops or the day ends.
pub fn waited_out(start: Game) -> Game {
  var current = start
  while current.ending is none and not current.creaking().is_empty() {
    current = current.after(:wait)
  }

  current
}

// The day in this mansion, after these actions.
pub fn in_mansion(number: Int, letters: Str = "") -> Game {
  played(Game.new(mansion.build(number, game.heaviest_salvager)), letters)
}

// A day in a gallery that has one weak piece. The wall in bay 5 carries 15, or 19 without the
// window. With her props, she weighs 5.
pub fn gallery(weak: Place, strength: Size) -> Game {
  Game.new(weakened(house_of([" ======", " S G W"]), weak, strength))
}

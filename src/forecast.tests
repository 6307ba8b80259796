import random
import ./game { Action }
import ./house { ceiling_at, upright_at }
import ./moves { played }
import ./sketch { house_of, ruin, weakened }

// The wall in bay 5 carries 15, or 19 without the window.
fn gallery(weak: Place, strength: Size) -> Game {
  Game.new(weakened(house_of([" ======", " S G W"]), weak, strength))
}

test "a forecast names only what she has tapped" {
  start = gallery(upright_at(0, 5), 18)
  expect of_prying(played(start, ">>>")) is none
  expect of_prying(played(start, ">>>t")) == Forecast { overloaded: [], is_uncertain: true }
  expect of_prying(played(start, ">t>>>>t<<t"))
    == Forecast { overloaded: [upright_at(0, 5)], is_uncertain: false }
}

test "dust falls where a collapse would land" {
  expect dangerous_spots(gallery(ceiling_at(0, 3), 3)).is_empty()
  expect dangerous_spots(played(gallery(ceiling_at(0, 3), 3), ">>>p"))
    == [Spot { level: 0, bay: 3 }, Spot { level: 1, bay: 3 }]
}

test "in any ruin, a step to a room with no dust is never hurt" (seed: Int) {
  menu: List<Action> = [:right, :right, :right, :up, :up, :left, :pry, :wait]
  var current = Game.new(ruin(seed)), rng = random.new(seed)
  for _ in 0..30 {
    action = menu[rng.below(menu.size)]
    moved = current.after_move(action) catch _ { continue }
    next = current.after(action)
    if action is not :pry and next.ending == :hurt {
      expect dangerous_spots(current).has(moved.spot)
    }

    current = next
  }
}

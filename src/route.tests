import ./game { Game }
import ./house { ceiling_at, upright_at }
import ./moves { played }
import ./sketch { house_of, ruin }

fn manor() -> Game { Game.new(house_of([" ^^^^^", " W   G", " =====", " WS hW"])) }

test "the way out takes as long as it says" {
  laden = played(manor(), ">>^>>>p")
  way = laden.way_out() else panic("the stairs are standing")
  expect way.steps == [:left, :left, :left, :down, :left, :left]
  expect played(laden, "<<<v<<").minutes == laden.minutes + way.minutes
}

test "a hole in the floor cuts her off" {
  holed = manor().house.after_breaking([ceiling_at(0, 4)])
  expect not routes(holed, Spot { level: 1, bay: 5 }, false).has(game.yard)
  expect routes(holed, Spot { level: 1, bay: 3 }, false).has(game.yard)
}

test "so does the loss of a staircase" {
  stairless = manor().house.after_breaking([upright_at(0, 2)])
  expect not routes(stairless, Spot { level: 1, bay: 2 }, false).has(game.yard)
}

test "in any ruin, each route leads to its room and takes as long as it says" (seed: Int) {
  start = Game.new(ruin(seed))
  for spot, way in routes(start.house, game.yard, false) {
    var current = copy start
    for step in way.steps { current = current.after_move(step) }
    expect current.spot == spot and current.minutes == way.minutes
  }
}

import random
import ./house { Spot, ceiling_at }
import ./moves { in_mansion }
import ./route
import ./sketch { ruin, weakened }

fn rubble(state: Game) -> Int { house.all_spots().sum(spot => state.house.room(spot).rubble) }

fn stacked_weight(state: Game) -> Int { state.house.stacked().sum(each => each.kind.weight) }

fn expect_each_fall_told(state: Game) {
  for action in Action.all {
    next = state.after(action) catch _ { continue }
    smashed_stacks = stacked_weight(state.after_move(action)) - stacked_weight(next)
    expect fallen(state, action, next).sum(((_, each)) => each.kind.weight) + smashed_stacks
      == rubble(next) - rubble(state)
  }
}

test "whatever she does in any ruin, what's said to have fallen is the new rubble" (seed: Int) {
  menu: List<Action> = [:right, :right, :up, :left, :pry]
  var current = Game.new(ruin(seed)), rng = random.new(seed)
  for _ in 0..10 {
    expect_each_fall_told(current)
    current = current.after(menu[rng.below(menu.size)]) catch _ { continue }
  }
}

fn walked(building: House, steps: [Action]) -> Game {
  var current = Game.new(building)
  for step in steps { current = current.after(step) }
  current
}

test "all that falls is told when her own floor gives way, in any room" (number: u32, spot: Spot) {
  building = in_mansion(number).house
  way = route.routes(building, game.yard, false).get(spot) else return
  if spot.level == 0 { return }

  floor = ceiling_at(spot.level - 1, spot.bay)
  load = walked(building, way.steps).loads().on(floor)
  if load == 0 { return }
  expect_each_fall_told(walked(weakened(building, floor, load - 1), way.steps) catch _ { return })
}

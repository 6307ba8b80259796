// Finds the way from one room to another.
import ./action { Action }
import ./house { House, Spot }
import ./stepping

pub data Route { steps: List<Action>, minutes: Int }

const directions: [Action; 4] = [:left, :right, :up, :down]

pub spec fn is_step(action: Action) -> Bool { action is :left | :right | :up | :down }

// The route to each room that can be reached. A storey has one staircase, so there's only one.
pub fn routes(building: House, from: Spot, is_hauling: Bool) -> Map<Spot, Route> {
  claim every _, way in result {
    every action in way.steps { is_step(action) }
  }

  var found = Map.of_pairs([(from, Route { steps: [], minutes: 0 })])
  var unexplored: List<Spot> = [from]
  while unexplored.pop() is some(spot) {
    for direction in directions {
      next = stepping.step(building, spot, direction) catch _ { continue }
      if found.has(next) { continue }
      var route = found.get(spot) else panic("a spot is found before it's explored")
      route.steps.push(direction)
      route.minutes += stepping.step_minutes(building, spot, next, is_hauling)
      found[next] = route
      unexplored.push(next)
    }
  }

  found
}

pub fn can_walk(building: House, from: Spot, to: Spot) -> Bool {
  routes(building, from, false).has(to)
}

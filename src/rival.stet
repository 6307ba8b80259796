// A rival who has the same day in the same mansion, so that the player has a profit to beat.
//
// He needs no tapping, and he plays by the game's own rules. But he looks only one piece ahead,
// never sets a prop and leaves alone anything that would creak.
import ./action { Action }
import ./game { Game }
import ./route

// A walk to one piece, and the prying of it.
type Errand { actions: List<Action>, pounds_an_hour: Int }

// The game after these actions, or none if one is refused, sets off a creak or runs into dusk.
fn quietly(start: Game, actions: [Action]) -> Game? {
  var current = copy start
  for action in actions {
    current = current.after(action) catch _ { return none }
    if current.ending is not none or not current.creaking().is_empty() { return none }
  }

  current
}

// Every errand that's in reach, with the best paid first.
fn errands(state: Game) -> List<Errand> {
  homeward = route.routes(state.house, game.yard, true)
  minutes_out = state.way_out()?.minutes else panic("he always keeps a way out")
  var found = List<Errand>()
  for spot, way in route.routes(state.house, state.spot, not state.haul.is_empty()) {
    room = state.house.room(spot)
    piece = room.upright else room.ceiling else continue
    back = homeward.get(spot) else panic("what he can reach, he can reach from the cart")
    detour = way.minutes + game.pry_minutes + back.minutes - minutes_out
    found.push(Errand { actions: way.steps + [:pry], pounds_an_hour: 60 * piece.price / detour })
  }

  found.sorted_by(errand => -errand.pounds_an_hour)
}

fn back_at_cart(state: Game) -> Game? { quietly(state, (try state.way_out()).steps) }

fn after_best_errand(state: Game) -> Game? {
  for errand in errands(state) {
    done = quietly(state, errand.actions) else continue
    if back_at_cart(done) is not none { return done }
  }

  none
}

// The rival's day from `start`, up to when he's back at the cart for the last time.
pub fn day(start: Game) -> Game {
  var current = start
  loop {
    if after_best_errand(current) is some(next) {
      current = next
    } else if current.spot == game.yard {
      return current
    } else {
      current = back_at_cart(current) else panic("he only takes an errand that he can return from")
    }
  }
}

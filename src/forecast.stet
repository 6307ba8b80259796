// What the salvager can work out before she acts.
import ./game { Game }
import ./house { Place, Spot }

// What prying her target would do at once, as far as she knows.
pub data Forecast {
  // The tapped pieces that it would leave overloaded.
  overloaded: List<Place>,
  // Whether it would add to the load on a piece that she hasn't tapped.
  is_uncertain: Bool,
}

// Returns none until she has tapped the target, and fails as the pry itself would.
pub fn of_prying(state: Game) -> Forecast? {
  if not state.knows(state.target()) { return none }
  pried = state.after_move(:pry)
  (before, after) = (state.loads(), pried.loads())
  Forecast {
    overloaded: pried.creaking().filter(place => state.knows(place)),
    is_uncertain: pried.house.pieces().any(((place, _)) => {
      not state.knows(place) and after.on(place) > before.on(place)
    }),
  }
}

// The rooms where she would be hurt if all that's creaking broke. Dust trickles into these.
pub fn dangerous_spots(state: Game) -> List<Spot> {
  ruined = state.house.after_breaking(state.creaking())
  house.all_spots()
    .filter(spot => game.can_stand(state.house, spot) and game.is_struck(state.house, ruined, spot))
}

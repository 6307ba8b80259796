// The walk back to the cart, which one key takes. Each of its steps is an ordinary turn.
import ./game { Action, Game, Refusal }
import ./route

// The steps that she took, and the game after the last of them.
pub data Walk { steps: List<Action>, end: Game }

// A creak is her only warning, so she has to see it before she takes another step.
fn must_stop(state: Game) -> Bool {
  state.ending is not none or not state.creaking().is_empty() or route.way_out(state) is none
}

// A storey has one staircase, so a crash can cut her way out but can't change it for another.
pub fn to_cart(start: Game) -> Walk uses nothing {
  if start.ending is not none { fail Refusal.day_over }
  if start.spot == game.yard { fail Refusal.at_cart }
  way = route.way_out(start) else fail Refusal.no_way_out

  var walk = Walk { steps: [], end: start }
  for step in way.steps {
    walk.end = walk.end.after(step)
    walk.steps.push(step)
    if must_stop(walk.end) { break }
  }

  walk
}

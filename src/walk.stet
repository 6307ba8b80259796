// The walk back to the cart, which one key takes. Each of its steps is an ordinary turn.
import ./action { Action, Refusal }
import ./forecast
import ./game { Game }
import ./house { Place }
import ./route

// The steps that she took, and the game after the last of them.
pub data Walk { steps: List<Action>, end: Game }

// The game after these keys are pressed one at a time, or none if one of them is refused.
pub spec fn replayed(start: Game, steps: [Action]) -> Game? {
  decreases steps.size

  last = steps.last() else return start
  day = try replayed(start, steps[..steps.size - 1])
  day.after_or_none(last)
}

// A step that begins with no creak leaves the house alone.
proof fn quiet_step(day: Game, step: Action) {
  claim if route.is_step(step)
      and day.after(step) returns next
      and every place: Place { not day.creaks(place) } {
    next.house == day.house and next.ending != :hurt
  }
}

// A creak is her only warning, so she has to see it before she takes another step.
fn must_stop(state: Game) -> Bool {
  claim result
    == (state.ending is not none
      or state.way_out() is none
      or any place: Place { state.creaks(place) })

  creaking = state.creaking()
  state.ending is not none or not creaking.is_empty() or state.way_out() is none
}

// Walks her along the way out, a turn at a time, until she's at the cart or has to stop. It's
// refused if she's there already, if there's no way, or if the first step would enter the dust.
pub fn to_cart(start: Game) -> Walk uses nothing {
  // She could have taken the same steps with the arrows, and all would be just the same.
  claim if succeeds {
    every step in result.steps { route.is_step(step) }
  }

  claim if succeeds {
    replayed(start, result.steps) is some(day) and identical(day, result.end)
  }

  // She goes by the way out, and leaves off only for a creak, a lost way or the end of the day.
  claim if succeeds {
    start.way_out() is some(way)
      and result.steps.is_prefix_of(way.steps)
      and (result.steps == way.steps
        or result.end.ending is not none
        or result.end.way_out() is none
        or any place: Place { result.end.creaks(place) })
  }

  // She doesn't choose these steps, so none of them may get her hurt.
  claim if succeeds { result.end.ending != :hurt }

  // With no creak to warn her, nothing falls, however far she walks.
  claim if succeeds and every place: Place { not start.creaks(place) } {
    result.end.house == start.house
  }

  // During a creak, only her first step can bring anything down.
  claim if succeeds and result.steps.size > 0 {
    start.after_or_none(result.steps[0]) is some(first) and result.end.house == first.house
  }

  if start.ending is not none { fail Refusal.day_over }
  if start.spot == game.yard { fail Refusal.at_cart }

  // A storey has one staircase, so a crash can cut this way but can't change it for another.
  way = start.way_out() else fail Refusal.no_way_out
  if forecast.dust_spots(start).has(start.after_move(way.steps[0]).spot) { fail Refusal.into_dust }

  var walk = Walk { steps: [], end: start }
  for at, step in way.steps {
    invariant walk.steps == way.steps[..at]
    invariant replayed(start, walk.steps) is some(day) and identical(day, walk.end)
    invariant at == 0 or every place: Place { not walk.end.creaks(place) }
    invariant if every place: Place { not start.creaks(place) } { walk.end.house == start.house }
    invariant at == 0
      or (start.after_or_none(way.steps[0]) is some(first) and walk.end.house == first.house)

    proof quiet_step(walk.end, step)
    walk.end = walk.end.after(step)
    walk.steps.push(step)
    prove start.after_or_none(way.steps[0]) is some(first)
      and walk.end.house == first.house
      and walk.end.ending != :hurt

    if must_stop(walk.end) { break }
  }

  walk
}

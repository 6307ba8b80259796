// What the salvager can work out before she acts.
import ./action { Action }
import ./game { Game }
import ./house { House, Place, Spot }
import ./loads { Visitor }
import ./stepping { can_stand }

part waiting

// What prying her target would do, as far as she knows.
pub type Forecast =
  // She has to tap the target first.
  | untapped
  // Something that's creaking would break, so there's no telling where the loads would go.
  | collapse
  // The tapped pieces that it would overload, and whether it would add to the load on any other.
  | shift(overloaded: List<Place>, is_uncertain: Bool)

// Once she has tapped the target, this fails as the pry itself would.
pub fn of_prying(state: Game) -> Forecast {
  claim if succeeds { (result is :untapped) == not state.knows(state.target()) }

  // A shift is all that would happen in the turn: nothing falls, and she isn't hurt.
  claim if succeeds and result is :shift(_, _) and state.after(:pry) returns next {
    state.leaves_standing(:pry, next.house) and next.ending != :hurt
  }

  // It names just the tapped pieces that will creak then, and none of them is creaking yet.
  claim if succeeds and result is :shift(overloaded, _) and state.after(:pry) returns next {
    every place: Place {
      overloaded.has(place) == (state.knows(place) and next.creaks(place))
        and not (overloaded.has(place) and state.creaks(place))
    }
  }

  // Unless it's uncertain, no other piece will creak.
  claim if succeeds and result is :shift(overloaded, false) and state.after(:pry) returns next {
    every place: Place { not next.creaks(place) or overloaded.has(place) }
  }

  // A collapse that's foretold is no bluff.
  claim if succeeds and result is :collapse and state.after(:pry) returns next {
    not state.leaves_standing(:pry, next.house)
  }

  if not state.knows(state.target()) { return :untapped }
  proof game.a_creaking_piece_breaks_unless_eased(state, :pry)
  proof game.only_a_pry_or_a_prop_changes_a_piece(state, :pry)
  pried = state.after_move(:pry)
  (warned, creaking) = (state.creaking(), pried.creaking())
  if creaking.any(place => warned.has(place)) { return :collapse }

  (before, after) = (state.loads(), pried.loads())
  is_uncertain = pried.house.pieces().any(((place, _)) => {
    not state.knows(place) and after.on(place) > before.on(place)
  })

  :shift(creaking.filter(place => state.knows(place)), is_uncertain)
}

// The room where this action would get her hurt, or none if it's safe or would be refused.
pub fn injury(state: Game, action: Action) -> Spot? {
  claim if state.after(action) returns next {
    result == if next.ending == :hurt { state.after_move(action).spot } else { none }
  }

  moved = state.after_move(action) catch _ { return none }
  next = state.after(action) catch _ { return none }
  if next.ending == :hurt { moved.spot } else { none }
}

// Dust trickles into the rooms where she would be hurt if all that's creaking broke, and into any
// other where her next move could get her hurt. A pry can do that, by taking away a support that
// would have outlasted the collapse.
pub fn dust_spots(state: Game) -> List<Spot> {
  // Whatever she does, she isn't hurt if it leaves her in a room that had no dust.
  claim every action: Action {
    if state.after(action) returns next and next.ending == :hurt {
      result.has(state.after_move(action).spot)
    }
  }

  // There's no dust without a creak.
  claim if every place: Place { not state.creaks(place) } { result.is_empty() }

  creaking = state.creaking()
  prove if creaking.size > 0 { state.creaks(creaking[0]) }
  if creaking.is_empty() { return [] }

  ruined = state.house.after_breaking(creaking)
  var spots = house.all_spots()
    .filter(spot => can_stand(state.house, spot) and game.is_struck(state.house, ruined, spot))
  for at, action in Action.all {
    invariant every tried in Action.all[..at] {
      if injury(state, tried) returns some(spot) { spots.has(spot) }
    }

    if injury(state, action) is some(spot) { spots.push_unique(spot) }
  }

  spots
}

// Whether a visitor who stays put is hit before the creaking stops, with `warned` creaking now.
fn is_hit_in_the_end(building: House, visitor: Visitor, warned: [Place]) -> Bool {
  proved require building.has_floor(visitor.spot)
  claim is_foreseen(result, building, visitor, warned)

  if warned.is_empty() { return false }
  ruined = game.give_way(building, visitor, warned)
  if game.is_struck(building, ruined, visitor.spot) { return true }
  is_hit = is_hit_in_the_end(ruined, visitor, loads.overloaded(ruined, visitor))
  proof waiting_bears_out(is_hit, ruined, visitor)
  is_hit
}

// Whether she'd be hurt if her next move put her in this room, and she then only waited until the
// creaking stopped. Dusk plays no part in it.
pub fn spreads_to(state: Game, spot: Spot) -> Bool {
  proved require state.house.has_floor(spot)
  claim is_borne_out(result, state, spot)

  visitor = Visitor { ..state.visitor(), spot }
  is_hit = is_hit_in_the_end(state.house, visitor, state.creaking())
  prove every next: Game, weight: Int, waits: Int {
    if state.is_answered(spot, weight, next)
        and (weight == visitor.weight or spot.level == 0)
        and any place: Place { state.creaks(place) } {
      fate(next, waits) != if is_hit { :spared } else { :hurt }
    }
  } by {
    one_turn(is_hit, state, visitor, weight, next, waits)
  }

  is_hit
}

// Faint dust falls in each room that the collapse would spread to, unless it has dust already.
pub fn faint_dust_spots(state: Game) -> List<Spot> {
  // She can wait out the collapse in a room that has neither mark, and can't in faint dust.
  claim every spot: Spot {
    if can_stand(state.house, spot) and not dust_spots(state).has(spot) {
      is_borne_out(result.has(spot), state, spot)
    }
  }

  // There's none without a creak, or where she couldn't stand, and no room has both marks.
  claim every spot in result {
    can_stand(state.house, spot)
      and not dust_spots(state).has(spot)
      and any place: Place { state.creaks(place) }
  }

  creaking = state.creaking()
  prove if creaking.size > 0 { state.creaks(creaking[0]) }
  if creaking.is_empty() { return [] }
  dusty = dust_spots(state)
  house.all_spots().filter(spot => {
    can_stand(state.house, spot) and not dusty.has(spot) and spreads_to(state, spot)
  })
}

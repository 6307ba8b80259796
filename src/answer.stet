// The house's answer to a move: what breaks, and whom it hits.
part of game

// Whether a collapse took this room's floor away, or landed anything on it.
pub fn is_struck(before: House, after: House, spot: Spot) -> Bool {
  not after.has_floor(spot) or after.room(spot).rubble > before.room(spot).rubble
}

// The same in the words that the claims use, which speak of pieces and not of heaps.
pub spec fn is_hit(before: House, after: House, spot: Spot) -> Bool {
  not after.has_floor(spot) or house.is_under_a_fall(before, after, spot)
}

// Whether `ruined` is what's left once the pieces that are both strained and warned have broken.
pub spec fn is_left(ruined: House, building: House, strained: [Place], warned: [Place]) -> Bool {
  broken = strained.filter(place => warned.has(place))
  broken.size <= 1 << 48
    and building.after_breaking(broken) returns _
    and building.after_breaking(broken) == ruined
}

// The house's part of a turn: those of the `warned` pieces that are still overloaded break.
pub fn give_way(building: House, visitor: Visitor, warned: [Place]) -> House {
  proved require building.has_floor(visitor.spot)
  claim every place in warned {
    not loads.is_overloaded(building, visitor.spot, visitor.weight, place)
      or result.piece(place) is none
  }

  claim if every place in warned {
    not loads.is_overloaded(building, visitor.spot, visitor.weight, place)
  } {
    result == building
  }

  claim is_left(result, building, loads.strained(building, visitor.spot, visitor.weight), warned)

  building.after_breaking(loads.overloaded(building, visitor).filter(place => warned.has(place)))
}

// The game once the house has given way, which may hurt her.
fn Game.after_collapse(self, warned: [Place]) -> Game {
  claim if every place in warned { not @creaks(place) } {
    result.house == @house and result.ending == @ending
  }

  claim every place: Place {
    if not (warned.has(place) and @creaks(place)) and result.house.could_hold(place) {
      result.house.piece(place) == @house.piece(place)
    }
  }

  claim every place in warned { not @creaks(place) or result.house.piece(place) is none }
  claim every place: Place {
    @house.piece(place) is not none or result.house.piece(place) is none
  }

  claim result.ending == if is_hit(@house, result.house, @spot) { :hurt } else { @ending }
  claim is_left(result.house, @house, loads.strained(@house, @spot, @salvager_weight()), warned)
  claim is_struck(@house, result.house, @spot) == is_hit(@house, result.house, @spot)
  claim every spot: Spot {
    result.house.room(spot).stack
      == if is_hit(@house, result.house, spot) { [] } else { @house.room(spot).stack }
  }

  claim result.cart == @cart and result.haul == @haul and result.props == @props
  claim result.total_weight() == @total_weight()
  claim @spot != yard or result.spot == yard
  claim result.ending == :hurt or result.spot == @spot

  ruined = give_way(@house, @visitor(), warned)

  // A smashed stack only adds to a heap that a piece has landed on.
  prove is_struck(@house, ruined, @spot) == is_hit(@house, ruined, @spot) by {
    house.every_fall_has_weight(@house, ruined, @spot.level, @spot.bay)
  }

  prove every spot: Spot {
    ruined.room(spot).stack
      == if is_hit(@house, ruined, spot) { [] } else { @house.room(spot).stack }
  } by {
    house.every_fall_has_weight(@house, ruined, spot.level, spot.bay)
  }

  Game {
    ..self,
    house: ruined,
    spot: ruined.landing(@spot),
    ending: if is_struck(@house, ruined, @spot) { :hurt } else { @ending },
  }
}

// ## The rules

pub proof fn she_always_gets_a_warning(day: Game, action: Action) {
  // A piece that wasn't creaking doesn't break. It falls only if it has nothing left to rest on.
  claim if day.after(action) returns next {
    every place: Place {
      if not day.creaks(place) and next.house.could_hold(place) {
        next.house.piece(place) == day.after_move(action).house.piece(place)
      }
    }
  }

  // With no creak to warn her, she isn't hurt, and no piece goes but the one that she pries.
  claim if day.after(action) returns next and every place: Place { not day.creaks(place) } {
    next.ending != :hurt and day.leaves_standing(action, next.house)
  }

  a_creaking_piece_breaks_unless_eased(day, action)
  only_a_pry_or_a_prop_changes_a_piece(day, action)
}

pub proof fn a_creaking_piece_breaks_unless_eased(day: Game, action: Action) {
  // A creak is no bluff.
  claim if day.after(action) returns next {
    every place: Place {
      if day.creaks(place) and day.after_move(action).creaks(place) {
        next.house.piece(place) is none
      }
    }
  }

  // A piece that she eased in time doesn't break.
  claim if day.after(action) returns next {
    every place: Place {
      if not day.after_move(action).creaks(place) and next.house.could_hold(place) {
        next.house.piece(place) == day.after_move(action).house.piece(place)
      }
    }
  }

  // If she eased them all, nothing falls and she isn't hurt.
  claim if day.after(action) returns next and every place: Place {
    not (day.creaks(place) and day.after_move(action).creaks(place))
  } {
    next.house == day.after_move(action).house and next.ending != :hurt
  }
}

pub proof fn only_a_hit_hurts_her(day: Game, action: Action) {
  claim if day.after_move(action) returns moved { moved.ending != :hurt }

  // She's hurt if her floor goes or a piece comes down in her room, and not otherwise.
  claim if day.after(action) returns next {
    (next.ending == :hurt)
      == is_hit(day.after_move(action).house, next.house, day.after_move(action).spot)
  }

  // If she isn't, the collapse leaves her where her move did.
  claim if day.after(action) returns next and next.ending != :hurt {
    next.spot == day.after_move(action).spot
  }
}

// Whether `next` is how the house answers a move that leaves it alone, and her at `spot`.
pub spec fn Game.is_answered(self, spot: Spot, weight: Int, next: Game) -> Bool {
  is_left(
    next.house,
    @house,
    loads.strained(@house, spot, weight),
    loads.strained(@house, @spot, @salvager_weight()),
  )
    and (next.ending == :hurt) == is_struck(@house, next.house, spot)
    and (next.ending == :hurt or (next.spot == spot and next.salvager_weight() == weight))
}

// After a step or a wait, what falls depends only on the house, what creaked, and her room and
// weight. That's how the faint dust can foresee it.
pub proof fn a_collapse_can_be_foreseen(day: Game, action: Action) {
  claim if day.after(action) returns next and action is :wait {
    day.is_answered(day.spot, day.salvager_weight(), next)
  }

  claim if day.after(action) returns next and action is :left | :right | :up | :down {
    day.is_answered(day.after_move(action).spot, day.after_move(action).salvager_weight(), next)
  }
}

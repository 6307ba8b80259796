// What comes of waiting out a collapse, in the words that the claims use, and why the faint dust
// foresees it. The game never runs any of this.
part of forecast

pub type Fate = hurt | spared | undecided

// What comes of doing nothing but wait, for no more than this many turns. She's spared if the
// creaking stops with her unhurt. It's undecided if the waits run out first, or dusk comes.
pub spec fn fate(day: Game, waits: Int) -> Fate {
  decreases waits

  if day.ending == :hurt { return :hurt }
  if every place: Place { not day.creaks(place) } { return :spared }
  if waits > 0 and day.after_or_none(:wait) is some(next) {
    fate(next, waits - 1)
  } else {
    :undecided
  }
}

// Whether waiting bears this answer out, after any step or wait during a creak that leaves her at
// `spot`: if it's yes she's never spared, and if it's no she's never hurt.
pub spec fn is_borne_out(will_be_hurt: Bool, state: Game, spot: Spot) -> Bool {
  every action: Action, waits: Int {
    if state.after(action) returns next
        and action is :left | :right | :up | :down | :wait
        and state.after_move(action).spot == spot
        and any place: Place { state.creaks(place) } {
      fate(next, waits) != if will_be_hurt { :spared } else { :hurt }
    }
  }
}

// Whether she's unhurt in this house, where this visitor is, and strains it just as much.
spec fn is_like(day: Game, building: House, visitor: Visitor) -> Bool {
  day.ending != :hurt
    and day.house == building
    and day.spot == visitor.spot
    and (day.salvager_weight() == visitor.weight or day.spot.level == 0)
}

// Whether waiting bears this answer out, on any day when she's like this visitor.
spec fn comes_true(is_hit: Bool, building: House, visitor: Visitor) -> Bool {
  every day: Game, waits: Int {
    if is_like(day, building, visitor) {
      fate(day, waits) != if is_hit { :spared } else { :hurt }
    }
  }
}

// Whether this answer is right for the turn in which `warned` may break, and for the waits after
// it.
spec fn is_foreseen(is_hit: Bool, building: House, visitor: Visitor, warned: [Place]) -> Bool {
  if warned.size == 0 { return not is_hit }
  every ruined: House {
    if game.is_left(
      ruined,
      building,
      loads.strained(building, visitor.spot, visitor.weight),
      warned,
    ) {
      if game.is_struck(building, ruined, visitor.spot) {
        is_hit
      } else {
        comes_true(is_hit, ruined, visitor)
      }
    }
  }
}

// A real turn that leaves her where the visitor is goes as it did for the visitor.
proof fn one_turn(is_hit: Bool, day: Game, visitor: Visitor, weight: Int, next: Game, waits: Int) {
  require is_foreseen(
    is_hit,
    day.house,
    visitor,
    loads.strained(day.house, day.spot, day.salvager_weight()),
  )
  require day.is_answered(visitor.spot, weight, next)
  require weight == visitor.weight or visitor.spot.level == 0
  require any place: Place { day.creaks(place) }
  claim fate(next, waits) != if is_hit { :spared } else { :hurt }

  if visitor.spot.level == 0 {
    loads.ground_takes_any_weight(day.house, visitor.spot, weight, visitor.weight)
  }
}

proof fn one_wait(is_hit: Bool, building: House, visitor: Visitor, day: Game, waits: Int) {
  require is_foreseen(
    is_hit,
    building,
    visitor,
    loads.strained(building, visitor.spot, visitor.weight),
  )
  require is_like(day, building, visitor)
  claim fate(day, waits) != if is_hit { :spared } else { :hurt }

  spec weight = day.salvager_weight()
  spec warned = loads.strained(building, day.spot, weight)
  if day.spot.level == 0 {
    loads.ground_takes_any_weight(building, day.spot, weight, visitor.weight)
  }

  prove if warned.size > 0 { day.creaks(warned[0]) }
  if waits > 0 and warned.size > 0 and day.after_or_none(:wait) is some(next) {
    game.a_collapse_can_be_foreseen(day, :wait)
    one_turn(is_hit, day, visitor, weight, next, waits - 1)
  }
}

proof fn waiting_bears_out(is_hit: Bool, building: House, visitor: Visitor) {
  require is_foreseen(
    is_hit,
    building,
    visitor,
    loads.strained(building, visitor.spot, visitor.weight),
  )
  claim comes_true(is_hit, building, visitor)

  prove every day: Game, waits: Int {
    if is_like(day, building, visitor) {
      fate(day, waits) != if is_hit { :spared } else { :hurt }
    }
  } by {
    one_wait(is_hit, building, visitor, day, waits)
  }
}

// What each action does, apart from those that handle a stack.
part of game

const tap_minutes = 4
pub const pry_minutes = 15
const prop_minutes = 5
const wait_minutes = 1

fn Game.take_step(edit self, action: Action) {
  to = stepping.step(@house, @spot, action)
  @minutes += stepping.step_minutes(@house, @spot, to, not @haul.is_empty())
  @spot = to
  if to == yard { @cart.append(replace(edit @haul, [])) }
}

// A tap sounds the upright beside her, and the ceiling and the floor for a bay each way.
fn Game.tap(edit self) {
  Spot { level, bay } = @spot
  var sounded: List<Place> = [upright_at(level, bay)]
  for near in max(bay - 1, 0)..min(bay + 2, bay_count) {
    sounded.push(ceiling_at(level, near))
    if level > 0 { sounded.push(ceiling_at(level - 1, near)) }
  }

  sounded.retain(place => @house.piece(place) is not none and not @knows(place))
  if sounded.is_empty() { fail Refusal.nothing_to_tap }
  @tapped.extend(sounded)
  @minutes += tap_minutes
}

fn Game.pry(edit self) {
  place = @target()
  piece = @house.piece(place) else fail Refusal.nothing_to_pry
  is_prop = piece.kind is :prop
  if not is_prop and not @has_room_for(piece) { fail Refusal.too_heavy }
  @house = @house.with_piece(place, none) else fail Refusal.pinned
  if is_prop {
    @props += 1
    @minutes += prop_minutes
  } else {
    @haul.push(piece)
    @minutes += pry_minutes
  }
}

fn Game.set_prop(edit self) {
  room = @house.room(@spot)
  if @props == 0 { fail Refusal.no_props }
  if room.upright is not none { fail Refusal.no_room }
  if room.ceiling is none { fail Refusal.no_ceiling }
  @house = @house.with_piece(upright_at(@spot.level, @spot.bay), prop)
    else panic("she's standing on the floor that the prop needs")
  @props -= 1
  @minutes += prop_minutes
}

fn Game.end_day(edit self) {
  @ending = if @spot == yard { :drove_off } else { :caught_indoors }
}

// ## The rules

pub spec fn Game.can_carry(self, piece: Piece) -> Bool {
  @haul.sum(carried => carried.kind.weight) + piece.kind.weight <= max_haul
}

// She can pry her target unless she couldn't carry it, or it would leave something in the air.
pub spec fn Game.can_pry(self) -> Bool {
  @house.piece(@target()) is some(piece)
    and (piece.kind is :prop or @can_carry(piece))
    and @house.with_piece(@target(), none) is not none
}

// She can prop a ceiling over an empty bay, for as long as she has props.
pub spec fn Game.can_set_prop(self) -> Bool {
  @props > 0 and @house.room(@spot).upright is none and @house.room(@spot).ceiling is not none
}

pub proof fn only_a_step_moves_her(day: Game, action: Action) {
  claim if day.after_move(action) returns moved {
    moved.spot == day.spot or leads_to(day.house, day.spot, action, moved.spot)
  }

  // A step or a wait leaves the house alone, and she carries the same unless she comes to the cart.
  claim if day.after_move(action) returns moved and action is :left | :right | :up | :down | :wait {
    moved.house == day.house
      and moved.props == day.props
      and (moved.haul == day.haul or (action is not :wait and moved.spot == yard))
  }
}

// Whether every piece that stands now is still in `later`, apart from one that `action` pries.
pub spec fn Game.leaves_standing(self, action: Action, later: House) -> Bool {
  every place: Place {
    @house.piece(place) is none
      or (action is :pry and place == @target())
      or later.piece(place) == @house.piece(place)
  }
}

pub proof fn only_a_pry_or_a_prop_changes_a_piece(day: Game, action: Action) {
  claim if day.after_move(action) returns moved { day.leaves_standing(action, moved.house) }
  claim if day.after_move(action) returns moved and action is :pry {
    moved.house.piece(day.target()) is none
  }

  // She adds nothing to the house but one of her props, and moves no rubble.
  claim if day.after_move(action) returns moved {
    every place: Place {
      if day.house.piece(place) is none and moved.house.piece(place) is some(added) {
        action is :set_prop
          and place == (Place { spot: day.spot, part: :upright })
          and added == prop
      }
    }
  }

  claim if day.after_move(action) returns moved {
    every spot: Spot { moved.house.room(spot).rubble == day.house.room(spot).rubble }
  }
}

// Putting a haul down, winching it and gathering it again.
part of game

const put_down_minutes = 1
const winch_minutes = 4
const gather_minutes = 1

// Moves her whole haul onto the stack in a room.
fn Game.stack_haul(edit self, spot: Spot) {
  proved require @house.has_floor(spot)

  @house = @house.with_stack(spot, @house.room(spot).stack + replace(edit @haul, []))
}

fn Game.put_down(edit self) {
  if @haul.is_empty() { fail Refusal.no_haul }
  @stack_haul(@spot)
  @minutes += put_down_minutes
}

// The rope goes through her own floor, and on down to the first one that's left.
fn Game.winch(edit self) {
  if @haul.is_empty() { fail Refusal.no_haul }
  level = Level.of(@spot.level - 1) else fail Refusal.nowhere_lower
  below = @house.landing(Spot { ..@spot, level })

  // During a creak, shedding the weight may be worth the haul.
  if @creaking().is_empty() and not route.can_walk(@house, @spot, below) {
    fail Refusal.out_of_reach
  }

  @stack_haul(below)
  @minutes += winch_minutes
}

// She takes the dearest piece that she can carry, and the lighter of two at one price.
fn Game.gather(edit self) {
  var stack = copy @house.room(@spot).stack
  if stack.is_empty() { fail Refusal.no_stack }
  fitting = stack.filter(piece => @has_room_for(piece))
  best = fitting.max_by(piece => (piece.price, -piece.kind.weight)) else fail Refusal.too_heavy
  at = stack.find(best) else panic("it came from this stack")
  @haul.push(stack.remove(at))
  @house = @house.with_stack(@spot, stack)
  @minutes += gather_minutes
}

// ## The rules

// Whether this action would add to the stack in this room, or take from it.
pub spec fn Game.handles_stack(self, action: Action, spot: Spot) -> Bool {
  match action {
    :put_down | :gather => spot == @spot
    :winch => spot.bay == @spot.bay
      and spot.level < @spot.level
      and @house.has_floor(spot)
      and every level in spot.level + 1..@spot.level {
        not @house.has_floor(Spot { ..spot, level })
      }
    else => false
  }
}

// Unless something is creaking, she can winch only to a room that she could walk to.
pub spec fn Game.can_winch(self) -> Bool {
  @haul.size > 0 and @spot.level > 0 and every spot: Spot {
    if @handles_stack(:winch, spot) and every place: Place { not @creaks(place) } {
      route.can_walk(@house, @spot, spot)
    }
  }
}

pub spec fn Game.can_gather(self) -> Bool {
  any piece in @house.room(@spot).stack { @can_carry(piece) }
}

pub proof fn a_stack_stays_as_she_left_it(day: Game, action: Action) {
  // She leaves every stack as it is, but for the one that she handles.
  claim if day.after_move(action) returns moved {
    every spot: Spot {
      day.handles_stack(action, spot) or moved.house.room(spot).stack == day.house.room(spot).stack
    }
  }

  // A stack is smashed whole if the collapse hits its room, and is otherwise as her move left it.
  claim if day.after(action) returns next {
    every spot: Spot {
      next.house.room(spot).stack
        == if is_hit(day.after_move(action).house, next.house, spot) {
          []
        } else {
          day.after_move(action).house.room(spot).stack
        }
    }
  }
}

pub proof fn she_stacks_her_whole_haul(day: Game, action: Action) {
  // It joins the stack that she handles, and her props stay with her.
  claim if day.after_move(action) returns moved and action is :put_down | :winch {
    moved.haul.size == 0
      and moved.cart == day.cart
      and moved.props == day.props
      and every spot: Spot {
        if day.handles_stack(action, spot) {
          moved.house.room(spot).stack == day.house.room(spot).stack + day.haul
        }
      }
  }
}

// Whether she can carry this piece, and none in her stack that's dearer, or as dear and lighter.
pub spec fn Game.prefers(self, piece: Piece) -> Bool {
  @can_carry(piece) and every other in @house.room(@spot).stack {
    if @can_carry(other) {
      other.price < piece.price
        or (other.price == piece.price and piece.kind.weight <= other.kind.weight)
    }
  }
}

// Gathering moves one piece from her stack to her haul.
pub proof fn she_gathers_the_dearest_that_fits(day: Game) {
  spec stack = day.house.room(day.spot).stack
  claim if day.after_move(:gather) returns moved {
    moved.cart == day.cart and moved.props == day.props and any at, piece in stack {
      day.prefers(piece)
        and moved.haul == day.haul + [piece]
        and moved.house.room(day.spot).stack == stack.without(at)
    }
  }
}

pub proof fn putting_down_and_gathering_change_no_load(day: Game, action: Action, place: Place) {
  claim if day.after_move(action) returns moved and action is :put_down | :gather {
    loads.load_on(moved.house, moved.spot, moved.salvager_weight(), place)
      == loads.load_on(day.house, day.spot, day.salvager_weight(), place)
  }

  if day.after_move(action) returns moved and action is :put_down | :gather {
    loads.at_her_feet(
      day.house,
      moved.house,
      day.spot,
      day.salvager_weight(),
      moved.salvager_weight(),
      place,
    )
  }
}

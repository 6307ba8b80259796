// Putting a haul down, winching it and gathering it again.
part of game

const put_down_minutes = 1
const winch_minutes = 4
const gather_minutes = 1

// Moves her whole haul onto the stack in a room.
fn Game.stack_haul(edit self, spot: Spot) {
  proved require @house.has_floor(spot)

  @house = @house.with_stack(spot, @house.room(spot).stack + replace(edit @haul, []))
}

fn Game.put_down(edit self) {
  if @haul.is_empty() { fail Refusal.no_haul }
  @stack_haul(@spot)
  @minutes += put_down_minutes
}

// The rope goes through her own floor, and on down to the first one that's left.
fn Game.winch(edit self) {
  if @haul.is_empty() { fail Refusal.no_haul }
  level = Level.of(@spot.level - 1) else fail Refusal.nowhere_lower
  below = @house.landing(Spot { ..@spot, level })

  // During a creak, shedding the weight may be worth the haul.
  if @creaking().is_empty() and not route.can_walk(@house, @spot, below) {
    fail Refusal.out_of_reach
  }

  @stack_haul(below)
  @minutes += winch_minutes
}

// She takes the dearest piece that she can carry, and the lighter of two at one price.
fn Game.gather(edit self) {
  var stack = copy @house.room(@spot).stack
  spare = max_haul - @haul_weight()
  at = stack.find_max_by(piece => (piece.kind.weight <= spare, piece.price, -piece.kind.weight))
    else fail Refusal.no_stack
  if stack[at].kind.weight > spare { fail Refusal.too_heavy }
  @haul.push(stack.remove(at))
  @house = @house.with_stack(@spot, stack)
  @minutes += gather_minutes
}

// Whether this action would add to the stack in this room, or take from it.
pub spec fn Game.handles_stack(self, action: Action, spot: Spot) -> Bool {
  match action {
    :put_down | :gather => spot == @spot
    :winch => spot.bay == @spot.bay
      and spot.level < @spot.level
      and @house.has_floor(spot)
      and every level in spot.level + 1..@spot.level {
        not @house.has_floor(Spot { ..spot, level })
      }
    else => false
  }
}

pub spec fn Game.can_carry(self, piece: Piece) -> Bool {
  @haul.sum(carried => carried.kind.weight) + piece.kind.weight <= max_haul
}

// Whether she can carry this piece, and none in her stack that's dearer, or as dear and lighter.
pub spec fn Game.prefers(self, piece: Piece) -> Bool {
  @can_carry(piece) and every other in @house.room(@spot).stack {
    if @can_carry(other) {
      other.price < piece.price
        or (other.price == piece.price and piece.kind.weight <= other.kind.weight)
    }
  }
}

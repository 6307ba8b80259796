// What each action does, apart from those that handle a stack.
part of game

const tap_minutes = 4
pub const pry_minutes = 15
const prop_minutes = 5
const wait_minutes = 1

fn Game.walk(edit self, action: Action) {
  to = stepping.step(@house, @spot, action)
  @minutes += stepping.step_minutes(@house, @spot, to, not @haul.is_empty())
  @spot = to
  if to == yard { @cart.append(replace(edit @haul, [])) }
}

// A tap sounds the upright beside her, and the ceiling and the floor for a bay each way.
fn Game.tap(edit self) {
  Spot { level, bay } = @spot
  var sounded: List<Place> = [upright_at(level, bay)]
  for near in max(bay - 1, 0)..min(bay + 2, bay_count) {
    sounded.push(ceiling_at(level, near))
    if level > 0 { sounded.push(ceiling_at(level - 1, near)) }
  }

  sounded.retain(place => @house.piece(place) is not none and not @knows(place))
  if sounded.is_empty() { fail Refusal.nothing_to_tap }
  @tapped.extend(sounded)
  @minutes += tap_minutes
}

fn Game.pry(edit self) {
  place = @target()
  piece = @house.piece(place) else fail Refusal.nothing_to_pry
  is_prop = piece.kind is :prop
  if not is_prop and @haul_weight() + piece.kind.weight > max_haul { fail Refusal.too_heavy }
  @house = @house.with_piece(place, none) else fail Refusal.pinned
  if is_prop {
    @props += 1
    @minutes += prop_minutes
  } else {
    @haul.push(piece)
    @minutes += pry_minutes
  }
}

fn Game.set_prop(edit self) {
  room = @house.room(@spot)
  if @props == 0 { fail Refusal.no_props }
  if room.upright is not none { fail Refusal.no_room }
  if room.ceiling is none { fail Refusal.no_ceiling }
  @house = @house.with_piece(upright_at(@spot.level, @spot.bay), prop)
    else panic("she's standing on the floor that the prop needs")
  @props -= 1
  @minutes += prop_minutes
}

fn Game.end_day(edit self) {
  @ending = if @spot == yard { :drove_off } else { :caught_indoors }
}

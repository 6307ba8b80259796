// What comes down when pieces break. It all falls straight, and lies as rubble on the first floor
// that's left standing beneath it. So does any stack that falls with it, or that it lands on.
part of house

pub spec fn House.weight(self) -> Int { @storeys.sum(storey => storey_weight(storey)) }

// Whether a ceiling in this bay would have a post under it, or another ceiling beside it.
pub spec fn could_hang(storey: Storey, bay: Bay) -> Bool {
  storey[bay].has_post()
    or (bay > 0 and storey[bay - 1].ceiling is not none)
    or (bay + 1 < bay_count and storey[bay + 1].ceiling is not none)
}

// Whether a piece in this place would have something to rest on.
pub spec fn House.could_hold(self, place: Place) -> Bool {
  match place.part {
    :upright => @has_floor(place.spot)
    :ceiling => could_hang(@storeys[place.spot.level], place.spot.bay)
  }
}

// Whether `after` has no piece that `before` didn't have.
pub spec fn is_remnant(after: Room, before: Room) -> Bool {
  (after.upright is none or after.upright == before.upright)
    and (after.ceiling is none or after.ceiling == before.ceiling)
}

spec fn has_same_pieces(after: Storey, before: Storey) -> Bool {
  every bay, room in before {
    after[bay].upright == room.upright and after[bay].ceiling == room.ceiling
  }
}

// Whether `after` is what's left of `before`, with none of the broken pieces on this level.
spec fn is_cleared(after: Storey, before: Storey, level: Level, broken: [Place]) -> Bool {
  every bay in 0..bay_count {
    is_remnant(after[bay], before[bay])
      and (after[bay].upright is none or not broken.has(upright_at(level, bay)))
      and (after[bay].ceiling is none or not broken.has(ceiling_at(level, bay)))
  }
}

// Whether this level has kept each piece that isn't broken and has something to rest on.
spec fn is_spared(after: Storeys, before: Storeys, level: Level, broken: [Place]) -> Bool {
  every bay, room in after[level] {
    (room.upright == before[level][bay].upright
        or broken.has(upright_at(level, bay))
        or not has_floor(after, Spot { level, bay }))
      and (room.ceiling == before[level][bay].ceiling
        or broken.has(ceiling_at(level, bay))
        or not could_hang(after[level], bay))
  }
}

// Whether each floor that's left on this level still has its rubble and its stack.
spec fn is_undisturbed(after: Storeys, before: Storey, level: Level) -> Bool {
  every bay, room in before {
    if has_floor(after, Spot { level, bay }) {
      after[level][bay].rubble == room.rubble and after[level][bay].stack == room.stack
    }
  }
}

pub spec fn pieces_weight(room: Room) -> Int { room_weight(room) - loose_weight(room) }

// The weight that drops to the bottom of this room: the pieces that it has lost, and if it has no
// ceiling left, what lay loose in the room above along with all that drops into that room.
pub spec fn weight_dropped(before: Storeys, after: Storeys, level: Level, bay: Bay) -> Int {
  decreases level_count - level

  (was, now) = (before[level][bay], after[level][bay])
  lost = pieces_weight(was) - pieces_weight(now)
  if now.ceiling is not none or level + 1 == level_count { return lost }
  lost + loose_weight(before[level + 1][bay]) + weight_dropped(before, after, level + 1, bay)
}

// Whether a floor has kept its rubble and caught what `dropped`, which smashes any stack there.
pub spec fn has_caught(after: Room, before: Room, dropped: Int) -> Bool {
  loose_weight(after) == loose_weight(before) + dropped
    and if dropped == 0 { after.stack == before.stack } else { after.stack.size == 0 }
}

// Whether a piece has gone from this room, or from one above with no ceiling left in between.
pub spec fn is_under_a_fall(before: House, after: House, spot: Spot) -> Bool {
  any level in spot.level..level_count {
    has_lost_a_piece(before.storeys[level][spot.bay], after.storeys[level][spot.bay])
      and every between in spot.level..level { after.storeys[between][spot.bay].ceiling is none }
  }
}

pub spec fn has_lost_a_piece(before: Room, after: Room) -> Bool {
  (before.upright is not none and after.upright is none)
    or (before.ceiling is not none and after.ceiling is none)
}

// The same house once these pieces have broken, and all that they alone held up has fallen.
pub fn House.after_breaking(self, broken: [Place]) -> House {
  claim result.weight() == @weight()
  claim if broken.is_empty() { result.storeys == @storeys }
  claim every place in broken { result.piece(place) is none }
  claim every place: Place {
    result.piece(place) is none or result.piece(place) == @piece(place)
  }

  claim every level in 0..level_count, bay in 0..bay_count {
    is_remnant(result.storeys[level][bay], @storeys[level][bay])
  }

  claim every place: Place {
    if not broken.has(place) and result.could_hold(place) { result.piece(place) == @piece(place) }
  }

  // Each floor that's left keeps its rubble, and catches all that drops straight onto it. Its stack
  // is untouched unless something does, and then all of it is rubble too.
  claim every spot: Spot {
    if result.has_floor(spot) {
      has_caught(
        result.room(spot),
        @room(spot),
        weight_dropped(@storeys, result.storeys, spot.level, spot.bay),
      )
    }
  }

  if broken.is_empty() { return self }

  House { storeys: with_rubble(left_standing(@storeys, broken), @storeys) }
}

// Every piece weighs something, so a heap grows just when a piece comes down on it.
pub proof fn every_fall_has_weight(before: House, after: House, level: Level, bay: Bay) {
  require every at in 0..level_count { is_remnant(after.storeys[at][bay], before.storeys[at][bay]) }
  decreases level_count - level
  claim weight_dropped(before.storeys, after.storeys, level, bay) >= 0
  claim (weight_dropped(before.storeys, after.storeys, level, bay) > 0)
    == is_under_a_fall(before, after, Spot { level, bay })

  if level + 1 < level_count { every_fall_has_weight(before, after, level + 1, bay) }
}

// What drops depends only on which pieces are left.
proof fn drops_ignore_rubble(before: Storeys, a: Storeys, b: Storeys, level: Level, bay: Bay) {
  require every at in 0..level_count { has_same_pieces(a[at], b[at]) }
  decreases level_count - level
  claim weight_dropped(before, a, level, bay) == weight_dropped(before, b, level, bay)

  if level + 1 < level_count { drops_ignore_rubble(before, a, b, level + 1, bay) }
}

// Where something that's dropped from `spot` comes to rest.
pub fn House.landing(self, spot: Spot) -> Spot {
  claim @has_floor(result) and result.bay == spot.bay and result.level <= spot.level
  claim every level in result.level + 1..=spot.level { not @has_floor(Spot { ..spot, level }) }

  var below = spot
  while not @has_floor(below) { below.level -= 1 }
  below
}

fn left_standing(before: Storeys, broken: [Place]) -> Storeys {
  claim every level in 0..level_count { is_held_up(result, level) }
  claim every level in 0..level_count { is_cleared(result[level], before[level], level, broken) }
  claim every level in 0..level_count { is_spared(result, before, level, broken) }
  claim every level in 0..level_count { is_undisturbed(result, before[level], level) }

  var standing = before
  for level in 0..level_count {
    standing[level] = without_unhung_ceilings(without_broken(standing, level, broken))
  }

  standing
}

// One storey without its broken pieces, or the uprights, rubble and stacks that have lost their
// floor.
fn without_broken(storeys: Storeys, level: Level, broken: [Place]) -> Storey {
  claim is_cleared(result, storeys[level], level, broken)
  claim level == 0 or rests_on(result, storeys[level - 1])
  claim every bay, room in storeys[level] {
    (result[bay].ceiling == room.ceiling or broken.has(ceiling_at(level, bay)))
      and (result[bay].upright == room.upright
        or broken.has(upright_at(level, bay))
        or not has_floor(storeys, Spot { level, bay }))
  }

  claim every bay, room in storeys[level] {
    if has_floor(storeys, Spot { level, bay }) {
      result[bay].rubble == room.rubble and result[bay].stack == room.stack
    }
  }

  var storey = storeys[level]
  for bay in 0..bay_count {
    if broken.has(upright_at(level, bay)) { storey[bay].upright = none }
    if broken.has(ceiling_at(level, bay)) { storey[bay].ceiling = none }
    if not has_floor(storeys, Spot { level, bay }) {
      storey[bay] = Room { ceiling: storey[bay].ceiling }
    }
  }

  storey
}

fn without_unhung_ceilings(storey: Storey) -> Storey {
  claim has_hung_ceilings(result)
  claim every bay, room in storey {
    result[bay] == room or result[bay] == Room { ..room, ceiling: none }
  }

  claim every bay, room in storey { result[bay] == room or not could_hang(result, bay) }

  var hung = storey
  for bay in 0..bay_count {
    if not can_hang(storey, bay) { hung[bay].ceiling = none }
  }

  hung
}

// Turns all that `standing` has lost since `before` into rubble.
fn with_rubble(standing: Storeys, before: Storeys) -> Storeys {
  proved require every level in 0..level_count { is_held_up(standing, level) }
  proved require every level in 0..level_count { is_undisturbed(standing, before[level], level) }
  claim every level in 0..level_count { has_same_pieces(result[level], standing[level]) }
  claim every level in 0..level_count { is_held_up(result, level) }
  claim result.sum(storey => storey_weight(storey)) == before.sum(storey => storey_weight(storey))
  claim every level in 0..level_count, bay in 0..bay_count {
    if has_floor(standing, Spot { level, bay }) {
      has_caught(result[level][bay], before[level][bay], weight_dropped(before, result, level, bay))
    }
  }

  var storeys = standing, falling: Row = [0; bay_count]
  for level in reverse 0..level_count {
    invariant storeys[level..].sum(storey => storey_weight(storey)) + falling.sum()
      == before[level..].sum(storey => storey_weight(storey))
    invariant level > 0 or falling.sum() == 0
    invariant every bay in 0..bay_count {
      falling[bay]
        == if level == level_count or has_floor(standing, Spot { level, bay }) {
          0
        } else {
          loose_weight(before[level][bay]) + weight_dropped(before, standing, level, bay)
        }
    }

    invariant every done in level..level_count, bay in 0..bay_count {
      if has_floor(standing, Spot { level: done, bay }) {
        has_caught(
          storeys[done][bay],
          before[done][bay],
          weight_dropped(before, standing, done, bay),
        )
      }
    }

    storeys[level] = catch_rubble(standing, before[level], level, edit falling)
  }

  prove every level in 0..level_count, bay in 0..bay_count {
    weight_dropped(before, storeys, level, bay) == weight_dropped(before, standing, level, bay)
  } by {
    drops_ignore_rubble(before, storeys, standing, level, bay)
  }

  storeys
}

fn Room.weight(self) -> Int {
  weight_of(@upright) + weight_of(@ceiling) + @rubble + @stack_weight()
}

// Whatever lands in a room smashes the stack there.
fn Room.catch_fall(edit self, weight: Int) {
  if weight == 0 { return }
  @rubble += weight + @stack_weight()
  @stack.clear()
}

// One storey once its floors have caught what's `falling`, which goes on down where there's none.
fn catch_rubble(standing: Storeys, before: Storey, level: Level, edit falling: Row) -> Storey {
  proved require is_held_up(standing, level) and is_undisturbed(standing, before, level)
  claim has_same_pieces(result, standing[level])
  claim if level == 0 {
    every weight in falling { weight == 0 }
  } else {
    rests_on(result, standing[level - 1])
  }

  claim storey_weight(result) + falling.sum() == storey_weight(before) + (old falling).sum()
  claim every bay, room in before {
    room_weight(result[bay]) + falling[bay] == room_weight(room) + (old falling)[bay]
      and if has_floor(standing, Spot { level, bay }) {
        falling[bay] == 0
      } else {
        loose_weight(result[bay]) == 0
      }
  }

  claim every bay, room in before {
    if has_floor(standing, Spot { level, bay }) {
      has_caught(
        result[bay],
        room,
        (old falling)[bay] + pieces_weight(room) - pieces_weight(result[bay]),
      )
    }
  }

  var storey = standing[level]
  for bay in 0..bay_count {
    invariant storey[..bay].sum(room => room_weight(room)) + falling.sum()
      == before[..bay].sum(room => room_weight(room)) + (old falling).sum()

    falling[bay] += before[bay].weight() - storey[bay].weight()
    if has_floor(standing, Spot { level, bay }) {
      storey[bay].catch_fall(replace(edit falling[bay], 0))
    }
  }

  storey
}

// A house, seen from the side as a grid of rooms, and the rule for what holds what up.
//
// An upright stands on the ground, or on the ceiling of the room below. A ceiling is seated on the
// upright in its own room, or hangs from one elsewhere by an unbroken run of ceilings.
import ./piece { Piece, weight_of }

part collapse

pub const level_count = 4
pub const bay_count = 13

pub type Level = Int where 0 <= it < level_count
pub type Bay = Int where 0 <= it < bay_count

// A room's position. Level 0 is on the ground, and bay 0 is on the left.
pub data Spot { level: Level, bay: Bay }

pub type Part = upright | ceiling

// A piece's position.
pub data Place { spot: Spot, part: Part }

pub data Room {
  upright: Piece? = none,
  // This is also the floor of the room above.
  ceiling: Piece? = none,
  // The weight of what has fallen on this room's floor.
  rubble: Size = 0,
  // The salvage that has been put down on this room's floor.
  stack: List<Piece> = [],
}

pub type Storey = [Room; bay_count]
pub type Storeys = [Storey; level_count]

// One number for each bay of a storey.
pub type Row = [Int; bay_count]

pub type House { pub readonly storeys: Storeys }
  // Nothing floats. `reaches_the_ground` follows these single links all the way down.
  claim every level in 0..level_count { is_held_up(@storeys, level) }

// A post is an upright that can hold a ceiling up.
pub fn Room.has_post(self) -> Bool { @upright is some(piece) and not piece.is_hollow }

pub fn Room.stack_weight(self) -> Int { @stack.sum(piece => piece.kind.weight) }

pub spec fn hangs_from(storey: Storey, bay: Int, post: Int) -> Bool {
  0 <= bay < bay_count
    and 0 <= post < bay_count
    and storey[post].upright is some(piece)
    and not piece.is_hollow
    and every between in min(bay, post)..=max(bay, post) { storey[between].ceiling is not none }
}

pub spec fn has_hung_ceilings(storey: Storey) -> Bool {
  every bay in 0..bay_count {
    if storey[bay].ceiling is not none {
      any post in 0..bay_count { hangs_from(storey, bay, post) }
    }
  }
}

pub spec fn rests_on(storey: Storey, below: Storey) -> Bool {
  every bay in 0..bay_count {
    if storey[bay].upright is not none or storey[bay].rubble > 0 or storey[bay].stack.size > 0 {
      below[bay].ceiling is not none
    }
  }
}

pub spec fn is_held_up(storeys: Storeys, level: Level) -> Bool {
  has_hung_ceilings(storeys[level]) and (level == 0 or rests_on(storeys[level], storeys[level - 1]))
}

pub spec fn stack_weight(room: Room) -> Int { room.stack.sum(piece => piece.kind.weight) }

// The weight of what lies loose on a room's floor.
pub spec fn loose_weight(room: Room) -> Int { room.rubble + stack_weight(room) }

pub spec fn room_weight(room: Room) -> Int {
  upright = if room.upright is some(piece) { piece.kind.weight } else { 0 }
  ceiling = if room.ceiling is some(piece) { piece.kind.weight } else { 0 }
  upright + ceiling + loose_weight(room)
}

pub spec fn storey_weight(storey: Storey) -> Int { storey.sum(room => room_weight(room)) }

// Whether a chain of standing pieces leads down to the ground from the floor of this room.
spec fn is_grounded(storeys: Storeys, level: Int, bay: Int) -> Bool {
  decreases level

  if level <= 0 or level > level_count { return level == 0 }
  any post in 0..bay_count {
    hangs_from(storeys[level - 1], bay, post) and is_grounded(storeys, level - 1, post)
  }
}

// Every standing piece has a chain of support to the ground.
pub proof fn reaches_the_ground(house: House, level: Level) {
  decreases level
  claim every bay, room in house.storeys[level] {
    if room.upright is not none { is_grounded(house.storeys, level, bay) }
  }

  claim every bay, room in house.storeys[level] {
    if room.ceiling is not none { is_grounded(house.storeys, level + 1, bay) }
  }

  if level > 0 { reaches_the_ground(house, level - 1) }
}

// The nearest post that this bay's ceiling can hang from, in this bay or to its left.
pub fn post_to_left(storey: Storey, bay: Bay) -> Bay? {
  claim if result is some(post) { post <= bay and hangs_from(storey, bay, post) }
  claim every post in 0..=bay {
    if hangs_from(storey, bay, post) { result is some(nearest) and post <= nearest }
  }

  for post in reverse 0..bay + 1 {
    if storey[post].ceiling is none { return none }
    if storey[post].has_post() { return post }
  }

  none
}

pub fn post_to_right(storey: Storey, bay: Bay) -> Bay? {
  claim if result is some(post) { post >= bay and hangs_from(storey, bay, post) }
  claim every post in bay..bay_count {
    if hangs_from(storey, bay, post) { result is some(nearest) and nearest <= post }
  }

  for post in bay..bay_count {
    if storey[post].ceiling is none { return none }
    if storey[post].has_post() { return post }
  }

  none
}

fn can_hang(storey: Storey, bay: Bay) -> Bool {
  claim result == any post in 0..bay_count { hangs_from(storey, bay, post) }

  post_to_left(storey, bay) is not none or post_to_right(storey, bay) is not none
}

fn has_floor(storeys: Storeys, spot: Spot) -> Bool {
  spot.level == 0 or storeys[spot.level - 1][spot.bay].ceiling is not none
}

fn is_storey_sound(storeys: Storeys, level: Level) -> Bool {
  claim result == is_held_up(storeys, level)

  for bay in 0..bay_count {
    room = storeys[level][bay]
    needs_floor = room.upright is not none or room.rubble > 0 or not room.stack.is_empty()
    if needs_floor and not has_floor(storeys, Spot { level, bay }) { return false }
    if room.ceiling is not none and not can_hang(storeys[level], bay) { return false }
  }

  true
}

// Returns none if anything would be left in the air.
pub fn House.of(storeys: Storeys) -> House? {
  claim (result is not none) == every level in 0..level_count { is_held_up(storeys, level) }
  claim if result is some(house) { house.storeys == storeys }

  for level in 0..level_count {
    if not is_storey_sound(storeys, level) { return none }
  }

  House { storeys }
}

pub fn House.room(self, spot: Spot) -> read Room { @storeys[spot.level][spot.bay] }

pub fn House.has_floor(self, spot: Spot) -> Bool { has_floor(@storeys, spot) }

pub fn House.piece(self, place: Place) -> Piece? {
  match place.part {
    :upright => @room(place.spot).upright
    :ceiling => @room(place.spot).ceiling
  }
}

// Whether `other` has this piece, or none, in one place, and is otherwise the same.
pub spec fn House.differs_by(self, other: House, place: Place, piece: Piece?) -> Bool {
  every level in 0..level_count, bay in 0..bay_count {
    other.storeys[level][bay] == match place.part {
      _ if place.spot != (Spot { level, bay }) => @storeys[level][bay]
      :upright => Room { ..@storeys[level][bay], upright: piece }
      :ceiling => Room { ..@storeys[level][bay], ceiling: piece }
    }
  }
}

// The same house with another piece, or none, in one place. Returns none if that would leave
// anything in the air.
pub fn House.with_piece(self, place: Place, piece: Piece?) -> House? {
  claim if result is some(changed) {
    changed.weight() == @weight() - weight_of(@piece(place)) + weight_of(piece)
  }

  claim if result is some(changed) {
    every other: Piece { changed.count_stacked(other) == @count_stacked(other) }
  }

  // Nothing floats in any House, so this is refused only if there's no such house.
  claim every other: House {
    if @differs_by(other, place, piece) { result is not none }
  }

  var storeys = copy @storeys
  edit room = storeys[place.spot.level][place.spot.bay]
  match place.part {
    :upright => room.upright = piece
    :ceiling => room.ceiling = piece
  }

  House.of(storeys)
}

// How many pieces just like this one are in the stacks.
pub spec fn House.count_stacked(self, piece: Piece) -> Int {
  @storeys.sum(storey => storey.sum(room => room.stack.count_of(piece)))
}

// The same house with another stack in one room.
pub fn House.with_stack(self, spot: Spot, take stack: List<Piece>) -> House {
  proved require @has_floor(spot)
  claim every level in 0..level_count, bay in 0..bay_count {
    result.storeys[level][bay]
      == if spot == (Spot { level, bay }) {
        Room { ..@room(spot), stack }
      } else {
        @storeys[level][bay]
      }
  }

  claim result.weight()
    == @weight() - stack_weight(@room(spot)) + stack.sum(piece => piece.kind.weight)
  claim every piece: Piece {
    result.count_stacked(piece)
      == @count_stacked(piece) - @room(spot).stack.count_of(piece) + stack.count_of(piece)
  }

  var storeys = copy @storeys
  storeys[spot.level][spot.bay].stack = stack
  House { storeys }
}

// Every place, from the ground up.
pub fn all_places() -> List<Place> {
  claim every place: Place { result.has(place) }

  var places = List<Place>()
  places.reserve(2 * level_count * bay_count)
  for level in 0..level_count {
    for bay in 0..bay_count {
      places.push(upright_at(level, bay))
      places.push(ceiling_at(level, bay))
    }
  }

  places
}

pub fn all_spots() -> List<Spot> {
  claim every spot: Spot { result.has(spot) }

  uprights = all_places().filter(place => place.part is :upright)
  prove every spot: Spot { uprights.has(Place { spot, part: :upright }) }

  uprights.map(place => place.spot)
}

pub fn House.pieces(self) -> List<(Place, Piece)> {
  claim every place: Place {
    if @piece(place) is some(piece) { result.has((place, piece)) }
  }

  all_places().filter_map(place => @piece(place).map(piece => (place, piece)))
}

// The pieces in all of the stacks.
pub fn House.stacked(self) -> List<Piece> { all_spots().flat_map(spot => @room(spot).stack) }

pub fn upright_at(level: Level, bay: Bay) -> Place {
  Place { spot: Spot { level, bay }, part: :upright }
}

pub fn ceiling_at(level: Level, bay: Bay) -> Place {
  Place { spot: Spot { level, bay }, part: :ceiling }
}

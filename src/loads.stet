// How weight travels down through a house.
//
// A seated ceiling passes all that's on it to the post beneath. A hanging one passes it along the
// run to the nearest post, and loads each ceiling on the way. Two posts that are equally near get
// half each, and the left one gets the odd unit.
import ./house {
  Bay, House, Place, Row, Spot, Storey, bay_count, level_count, loose_weight, room_weight,
  storey_weight,
}
import ./piece { weight_of }

part shares

// Someone who is standing in a room, with all that she carries.
pub data Visitor { spot: Spot, weight: Size }

pub data StoreyLoads {
  // What each hanging ceiling has to span. It's 0 for a seated one, which its post relieves.
  ceilings: Row,
  // What each upright carries, including itself.
  uprights: Row,
  // What presses on each room's floor, which on level 0 is the ground.
  floors: Row,
}

pub data Loads { storeys: [StoreyLoads; level_count] }

const unloaded: Row = [0; bay_count]

// The weight of everything on this level and those above it.
pub spec fn weight_from(building: House, visitor: Visitor, level: Int) -> Int {
  require 0 <= level <= level_count

  visiting = if visitor.spot.level >= level { visitor.weight } else { 0 }
  building.storeys[level..].sum(storey => storey_weight(storey)) + visiting
}

// Hands `amount` from the ceiling in `bay` to a post.
fn pass_along(edit loads: StoreyLoads, bay: Bay, post: Bay, amount: Int) {
  claim every span in 0..bay_count {
    loads.ceilings[span]
      == (old loads).ceilings[span]
        + if post < span <= bay or bay <= span < post { amount } else { 0 }
  }

  loads.uprights[post] += amount
  for between in min(bay, post)..=max(bay, post) {
    if between != post { loads.ceilings[between] += amount }
  }
}

// Hands all that's on the ceiling in `bay` to the nearest post or posts.
fn share_out(edit loads: StoreyLoads, storey: Storey, bay: Bay, amount: Int) {
  proved require any post in 0..bay_count { house.hangs_from(storey, bay, post) }
  claim loads.uprights.sum() == (old loads).uprights.sum() + amount
  claim every at, room in storey {
    room.has_post() or loads.uprights[at] == (old loads).uprights[at]
  }

  claim loads.floors == (old loads).floors
  claim every post in 0..bay_count {
    loads.uprights[post] == (old loads).uprights[post] + share(storey, bay, post, amount)
  }

  claim every span in 0..bay_count {
    loads.ceilings[span] == (old loads).ceilings[span] + crossing(storey, bay, span, amount)
  }

  spec on_left = house.post_to_left(storey, bay) else bay
  spec on_right = house.post_to_right(storey, bay) else bay
  prove every span in 0..bay_count {
    crossing(storey, bay, span, amount)
      == share_across(storey, bay, span, on_left, amount)
        + share_across(storey, bay, span, on_right, amount)
  } by {
    two_terms(storey, bay, span, amount, on_left, on_right, bay_count)
  }

  match (house.post_to_left(storey, bay), house.post_to_right(storey, bay)) {
    (some(left), some(right)) if bay - left == right - bay => {
      pass_along(edit loads, bay, left, amount - amount / 2)
      pass_along(edit loads, bay, right, amount / 2)
    }
    (some(left), some(right)) if bay - left < right - bay =>
      pass_along(edit loads, bay, left, amount)
    (_, some(right)) => pass_along(edit loads, bay, right, amount)
    (some(left), none) => pass_along(edit loads, bay, left, amount)
    (none, none) => panic("every ceiling of a house hangs from a post")
  }
}

// `above` is what presses on each ceiling, and `visitors` is who stands on each floor.
fn load_storey(storey: Storey, above: Row, visitors: Row) -> StoreyLoads {
  proved require house.has_hung_ceilings(storey)
  proved require every bay, room in storey { room.ceiling is not none or above[bay] == 0 }
  claim result.floors.sum() == above.sum() + storey_weight(storey) + visitors.sum()
  claim every bay, room in storey {
    result.floors[bay] == result.uprights[bay] + loose_weight(room) + visitors[bay]
  }

  claim every bay, room in storey { room.upright is not none or result.uprights[bay] == 0 }
  claim every bay in 0..bay_count {
    result.uprights[bay] == upright_load(storey, above, bay)
      and result.ceilings[bay] == ceiling_load(storey, above, bay)
  }

  var loads = StoreyLoads { ceilings: unloaded, uprights: unloaded, floors: unloaded }
  for bay, room in storey {
    invariant loads.uprights.sum() + storey[..bay].sum(done => loose_weight(done))
      == above[..bay].sum() + storey[..bay].sum(done => room_weight(done))
    invariant every post in 0..bay_count {
      loads.uprights[post]
        == (if post < bay { weight_of(storey[post].upright) } else { 0 })
          + range_list(0, bay).sum(done => share(storey, done, post, burden(storey, above, done)))
    }

    invariant every span in 0..bay_count {
      loads.ceilings[span]
        == range_list(0, bay).sum(done => crossing(storey, done, span, burden(storey, above, done)))
    }

    loads.uprights[bay] += weight_of(room.upright)
    if room.ceiling is some(ceiling) {
      share_out(edit loads, storey, bay, ceiling.kind.weight + above[bay])
    }
  }

  for bay, room in storey {
    invariant loads.floors[..bay].sum()
      == loads.uprights[..bay].sum()
        + storey[..bay].sum(done => loose_weight(done))
        + visitors[..bay].sum()

    loads.floors[bay] = loads.uprights[bay] + room.rubble + room.stack_weight() + visitors[bay]
  }

  loads
}

pub fn Loads.of(building: House, visitor: Visitor) -> Loads {
  proved require building.has_floor(visitor.spot)

  // The loads that reach the ground equal the weight above, and the same goes for every floor.
  claim every level in 0..level_count {
    result.storeys[level].floors.sum() == weight_from(building, visitor, level)
  }

  // Those loads are the ones that the uprights are judged by, along with what's loose on the floor.
  claim every level in 0..level_count, bay in 0..bay_count {
    result.storeys[level].floors[bay]
      == result.storeys[level].uprights[bay]
        + loose_weight(building.storeys[level][bay])
        + if visitor.spot == (Spot { level, bay }) { visitor.weight } else { 0 }
  }

  // Each piece carries just the share that the rule at the top of this file gives it.
  claim every place: Place {
    result.on(place) == load_on(building, visitor.spot, visitor.weight, place)
  }

  var storeys =
    [StoreyLoads { ceilings: unloaded, uprights: unloaded, floors: unloaded }; level_count]
  var above = unloaded
  for level in reverse 0..level_count {
    invariant above.sum() == weight_from(building, visitor, level)
    invariant every done in level..level_count {
      storeys[done].floors.sum() == weight_from(building, visitor, done)
    }

    invariant above[..] == floor_loads(building, visitor.spot, visitor.weight, level)
    invariant every done in level..level_count, bay in 0..bay_count {
      storeys[done].uprights[bay] == upright_load(
        building.storeys[done],
        floor_loads(building, visitor.spot, visitor.weight, done + 1),
        bay,
      )
        and storeys[done].ceilings[bay] == ceiling_load(
          building.storeys[done],
          floor_loads(building, visitor.spot, visitor.weight, done + 1),
          bay,
        )
    }

    var visitors = unloaded
    if visitor.spot.level == level { visitors[visitor.spot.bay] = visitor.weight }
    storeys[level] = load_storey(building.storeys[level], above, visitors)
    above = storeys[level].floors
  }

  Loads { storeys }
}

pub fn Loads.on(self, place: Place) -> Int {
  match place.part {
    :upright => @storeys[place.spot.level].uprights[place.spot.bay]
    :ceiling => @storeys[place.spot.level].ceilings[place.spot.bay]
  }
}

pub fn Loads.overloads(self, building: House, place: Place) -> Bool {
  building.piece(place) is some(piece) and @on(place) > piece.strength
}

// The pieces that carry more than they can take, with this visitor in the house.
pub fn overloaded(building: House, visitor: Visitor) -> List<Place> {
  proved require building.has_floor(visitor.spot)
  claim every place: Place {
    result.has(place) == is_overloaded(building, visitor.spot, visitor.weight, place)
  }

  claim result == strained(building, visitor.spot, visitor.weight)

  carried = Loads.of(building, visitor)
  house.all_places().filter(place => carried.overloads(building, place))
}

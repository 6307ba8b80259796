// Which piece carries what, in the words that the claims use. None of this is built into the game.
part of loads

// Whether the ceiling in `bay` hangs from `post`, and from none that's nearer.
pub spec fn is_nearest(storey: Storey, bay: Int, post: Int) -> Bool {
  house.hangs_from(storey, bay, post) and every other in 0..bay_count {
    if house.hangs_from(storey, bay, other) { (post - bay).abs() <= (other - bay).abs() }
  }
}

// How much of an `amount` on the ceiling in `bay` ends up on `post`.
pub spec fn share(storey: Storey, bay: Int, post: Int, amount: Int) -> Int {
  if not is_nearest(storey, bay, post) { return 0 }
  if post == bay or not house.hangs_from(storey, bay, 2 * bay - post) { return amount }
  if post < bay { amount - amount / 2 } else { amount / 2 }
}

// The same share if the ceiling in `span` is on its way, and otherwise 0.
pub spec fn share_across(storey: Storey, bay: Int, span: Int, post: Int, amount: Int) -> Int {
  if post < span <= bay or bay <= span < post { share(storey, bay, post, amount) } else { 0 }
}

// How much of an `amount` on the ceiling in `bay` the ceiling in `span` has to carry.
pub spec fn crossing(storey: Storey, bay: Int, span: Int, amount: Int) -> Int {
  range_list(0, bay_count).sum(post => share_across(storey, bay, span, post, amount))
}

// The weight of the ceiling in `bay`, and of what presses on it from `above`.
pub spec fn burden(storey: Storey, above: [Int], bay: Int) -> Int {
  if bay < 0 or bay >= bay_count or bay >= above.size { return 0 }
  if storey[bay].ceiling is some(ceiling) { ceiling.kind.weight + above[bay] } else { 0 }
}

// An upright carries itself, and its share of every ceiling.
pub spec fn upright_load(storey: Storey, above: [Int], post: Bay) -> Int {
  weight_of(storey[post].upright)
    + range_list(0, bay_count).sum(bay => share(storey, bay, post, burden(storey, above, bay)))
}

// A ceiling carries all that crosses it on the way to a post.
pub spec fn ceiling_load(storey: Storey, above: [Int], span: Bay) -> Int {
  range_list(0, bay_count).sum(bay => crossing(storey, bay, span, burden(storey, above, bay)))
}

// What presses on each floor of a level, when someone of this weight stands at `spot`.
pub spec fn floor_loads(building: House, spot: Spot, weight: Int, level: Int) -> [Int] {
  decreases level_count - level
  claim result.size == bay_count

  if level < 0 or level >= level_count { return unloaded }
  above = floor_loads(building, spot, weight, level + 1)
  range_list(0, bay_count).map(bay => {
    visiting = if spot.level == level and spot.bay == bay { weight } else { 0 }
    upright_load(building.storeys[level], above, bay)
      + loose_weight(building.storeys[level][bay])
      + visiting
  })
}

// What the piece in `place` carries, when someone of this weight stands at `spot`.
pub spec fn load_on(building: House, spot: Spot, weight: Int, place: Place) -> Int {
  above = floor_loads(building, spot, weight, place.spot.level + 1)
  match place.part {
    :upright => upright_load(building.storeys[place.spot.level], above, place.spot.bay)
    :ceiling => ceiling_load(building.storeys[place.spot.level], above, place.spot.bay)
  }
}

pub spec fn is_overloaded(building: House, spot: Spot, weight: Int, place: Place) -> Bool {
  building.piece(place) is some(piece) and load_on(building, spot, weight, place) > piece.strength
}

// Those pieces in a list, since a collapse is only known to be the same if its list is.
pub spec fn strained(building: House, spot: Spot, weight: Int) -> [Place] {
  house.all_places().filter(place => is_overloaded(building, spot, weight, place))
}

// No more than two posts are nearest, so a crossing has no more than two terms.
proof fn two_terms(
  storey: Storey,
  bay: Int,
  span: Int,
  amount: Int,
  left: Bay,
  right: Bay,
  end: Int,
) {
  require 0 <= end <= bay_count
  require every post in 0..bay_count {
    post == left or post == right or not is_nearest(storey, bay, post)
  }

  decreases end
  claim range_list(0, end).sum(post => share_across(storey, bay, span, post, amount))
    == (if left < end { share_across(storey, bay, span, left, amount) } else { 0 })
      + (if right < end and right != left {
        share_across(storey, bay, span, right, amount)
      } else {
        0
      })

  if end > 0 { two_terms(storey, bay, span, amount, left, right, end - 1) }
}

// Whether two houses differ only in things that have no weight, such as strengths.
pub spec fn has_same_shape(a: House, b: House) -> Bool {
  every level in 0..level_count { has_same_rooms(a.storeys[level], b.storeys[level]) }
}

pub spec fn has_same_rooms(a: Storey, b: Storey) -> Bool {
  has_same_frame(a, b)
    and every bay in 0..bay_count { loose_weight(a[bay]) == loose_weight(b[bay]) }
}

spec fn has_same_frame(a: Storey, b: Storey) -> Bool {
  every bay in 0..bay_count {
    a[bay].upright?.kind == b[bay].upright?.kind
      and a[bay].upright?.is_hollow == b[bay].upright?.is_hollow
      and a[bay].ceiling?.kind == b[bay].ceiling?.kind
  }
}

// Carrying less never adds to a load, and strengths have no say in one.
pub proof fn lighter_loads_less(
  a: House,
  b: House,
  spot: Spot,
  light: Int,
  heavy: Int,
  place: Place,
) {
  require has_same_shape(a, b), light <= heavy
  claim load_on(a, spot, light, place) <= load_on(b, spot, heavy, place)

  spec level = place.spot.level
  floors_less(a, b, spot, light, heavy, level + 1)
  storey_less(
    a.storeys[level],
    b.storeys[level],
    floor_loads(a, spot, light, level + 1),
    floor_loads(b, spot, heavy, level + 1),
    place.spot.bay,
  )
}

spec fn is_no_heavier(light: [Int], heavy: [Int]) -> Bool {
  light.size == bay_count
    and heavy.size == bay_count
    and every bay in 0..bay_count { light[bay] <= heavy[bay] }
}

proof fn floors_less(a: House, b: House, spot: Spot, light: Int, heavy: Int, level: Int) {
  require has_same_shape(a, b), light <= heavy, level >= 0
  decreases level_count - level
  claim is_no_heavier(floor_loads(a, spot, light, level), floor_loads(b, spot, heavy, level))

  if level < level_count {
    floors_less(a, b, spot, light, heavy, level + 1)
    spec on_a = floor_loads(a, spot, light, level + 1)
    spec on_b = floor_loads(b, spot, heavy, level + 1)
    prove every bay in 0..bay_count {
      upright_load(a.storeys[level], on_a, bay) <= upright_load(b.storeys[level], on_b, bay)
    } by {
      storey_less(a.storeys[level], b.storeys[level], on_a, on_b, bay)
    }
  }
}

proof fn storey_less(a: Storey, b: Storey, on_a: [Int], on_b: [Int], at: Bay) {
  require has_same_frame(a, b), is_no_heavier(on_a, on_b)
  claim upright_load(a, on_a, at) <= upright_load(b, on_b, at)
  claim ceiling_load(a, on_a, at) <= ceiling_load(b, on_b, at)

  prove every bay in 0..bay_count {
    share(a, bay, at, burden(a, on_a, bay)) <= share(b, bay, at, burden(b, on_b, bay))
  }

  prove every bay in 0..bay_count {
    crossing(a, bay, at, burden(a, on_a, bay)) <= crossing(b, bay, at, burden(b, on_b, bay))
  } by {
    crossing_less(a, b, bay, at, burden(a, on_a, bay), burden(b, on_b, bay))
  }
}

proof fn crossing_less(a: Storey, b: Storey, bay: Int, span: Int, light: Int, heavy: Int) {
  require has_same_frame(a, b), light <= heavy
  claim crossing(a, bay, span, light) <= crossing(b, bay, span, heavy)

  prove every post in 0..bay_count {
    share_across(a, bay, span, post, light) <= share_across(b, bay, span, post, heavy)
  } by {
    share_less(a, b, bay, post, light, heavy)
  }
}

proof fn share_less(a: Storey, b: Storey, bay: Int, post: Int, light: Int, heavy: Int) {
  require has_same_frame(a, b), light <= heavy
  claim share(a, bay, post, light) <= share(b, bay, post, heavy)
}

// Whether two houses differ only in what lies loose at `spot`, where `b` has `moved` more.
pub spec fn has_more_at(b: House, a: House, spot: Spot, moved: Int) -> Bool {
  every level in 0..level_count, bay in 0..bay_count {
    b.storeys[level][bay].upright == a.storeys[level][bay].upright
      and b.storeys[level][bay].ceiling == a.storeys[level][bay].ceiling
      and loose_weight(b.storeys[level][bay])
        == loose_weight(a.storeys[level][bay])
          + if spot == (Spot { level, bay }) { moved } else { 0 }
  }
}

// It's all one to a house whether she holds a weight, or it lies at her feet.
pub proof fn at_her_feet(a: House, b: House, spot: Spot, on_a: Int, on_b: Int, place: Place) {
  require has_more_at(b, a, spot, on_a - on_b)
  claim load_on(a, spot, on_a, place) == load_on(b, spot, on_b, place)

  spec level = place.spot.level
  floors_at_her_feet(a, b, spot, on_a, on_b, level + 1)
  storey_alike(
    a.storeys[level],
    b.storeys[level],
    floor_loads(a, spot, on_a, level + 1),
    place.spot.bay,
  )
}

proof fn floors_at_her_feet(a: House, b: House, spot: Spot, on_a: Int, on_b: Int, level: Int) {
  require has_more_at(b, a, spot, on_a - on_b), level >= 0
  decreases level_count - level
  claim floor_loads(a, spot, on_a, level) == floor_loads(b, spot, on_b, level)

  if level < level_count {
    floors_at_her_feet(a, b, spot, on_a, on_b, level + 1)
    spec above = floor_loads(a, spot, on_a, level + 1)
    prove every bay in 0..bay_count {
      upright_load(a.storeys[level], above, bay) == upright_load(b.storeys[level], above, bay)
    } by {
      storey_alike(a.storeys[level], b.storeys[level], above, bay)
    }
  }
}

proof fn storey_alike(a: Storey, b: Storey, above: [Int], at: Bay) {
  require has_same_frame(a, b), above.size == bay_count
  claim upright_load(a, above, at) == upright_load(b, above, at)
  claim ceiling_load(a, above, at) == ceiling_load(b, above, at)

  storey_less(a, b, above, above, at)
  storey_less(b, a, above, above, at)
}

// Someone who stands on the ground loads no piece, whatever she weighs.
pub proof fn ground_takes_any_weight(building: House, spot: Spot, a: Int, b: Int) {
  require spot.level == 0
  claim strained(building, spot, a) == strained(building, spot, b)

  prove every place: Place {
    is_overloaded(building, spot, a, place) == is_overloaded(building, spot, b, place)
  } by {
    floors_alike(building, spot, a, b, place.spot.level + 1)
  }

  filter_same(
    house.all_places(),
    place => is_overloaded(building, spot, a, place),
    place => is_overloaded(building, spot, b, place),
  )
}

proof fn floors_alike(building: House, spot: Spot, a: Int, b: Int, level: Int) {
  require spot.level < level
  decreases level_count - level
  claim floor_loads(building, spot, a, level) == floor_loads(building, spot, b, level)

  if level < level_count { floors_alike(building, spot, a, b, level + 1) }
}

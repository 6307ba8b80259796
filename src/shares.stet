// Which piece carries what, in the words that the claims use. None of this is built into the game.
part of loads

// Whether the ceiling in `bay` hangs from `post`, and from none that's nearer.
pub spec fn is_nearest(storey: Storey, bay: Int, post: Int) -> Bool {
  house.hangs_from(storey, bay, post) and every other in 0..bay_count {
    if house.hangs_from(storey, bay, other) { (post - bay).abs() <= (other - bay).abs() }
  }
}

// How much of an `amount` on the ceiling in `bay` ends up on `post`.
pub spec fn share(storey: Storey, bay: Int, post: Int, amount: Int) -> Int {
  if not is_nearest(storey, bay, post) { return 0 }
  if post == bay or not house.hangs_from(storey, bay, 2 * bay - post) { return amount }
  if post < bay { amount - amount / 2 } else { amount / 2 }
}

// The same share if the ceiling in `span` is on its way, and otherwise 0.
pub spec fn share_across(storey: Storey, bay: Int, span: Int, post: Int, amount: Int) -> Int {
  if post < span <= bay or bay <= span < post { share(storey, bay, post, amount) } else { 0 }
}

// How much of an `amount` on the ceiling in `bay` the ceiling in `span` has to carry.
pub spec fn crossing(storey: Storey, bay: Int, span: Int, amount: Int) -> Int {
  range_list(0, bay_count).sum(post => share_across(storey, bay, span, post, amount))
}

// The weight of the ceiling in `bay`, and of what presses on it from `above`.
pub spec fn burden(storey: Storey, above: [Int], bay: Int) -> Int {
  if bay < 0 or bay >= bay_count or bay >= above.size { return 0 }
  if storey[bay].ceiling is some(ceiling) { ceiling.kind.weight + above[bay] } else { 0 }
}

// An upright carries itself, and its share of every ceiling.
pub spec fn upright_load(storey: Storey, above: [Int], post: Bay) -> Int {
  weight_of(storey[post].upright)
    + range_list(0, bay_count).sum(bay => share(storey, bay, post, burden(storey, above, bay)))
}

// A ceiling carries all that crosses it on the way to a post.
pub spec fn ceiling_load(storey: Storey, above: [Int], span: Bay) -> Int {
  range_list(0, bay_count).sum(bay => crossing(storey, bay, span, burden(storey, above, bay)))
}

// What presses on each floor of a level, when someone of this weight stands at `spot`.
pub spec fn floor_loads(building: House, spot: Spot, weight: Int, level: Int) -> [Int] {
  decreases level_count - level
  claim result.size == bay_count

  if level < 0 or level >= level_count { return unloaded }
  above = floor_loads(building, spot, weight, level + 1)
  range_list(0, bay_count).map(bay => {
    visiting = if spot.level == level and spot.bay == bay { weight } else { 0 }
    upright_load(building.storeys[level], above, bay)
      + building.storeys[level][bay].rubble
      + visiting
  })
}

// What the piece in `place` carries, when someone of this weight stands at `spot`.
pub spec fn load_on(building: House, spot: Spot, weight: Int, place: Place) -> Int {
  above = floor_loads(building, spot, weight, place.spot.level + 1)
  match place.part {
    :upright => upright_load(building.storeys[place.spot.level], above, place.spot.bay)
    :ceiling => ceiling_load(building.storeys[place.spot.level], above, place.spot.bay)
  }
}

// No more than two posts are nearest, so a crossing has no more than two terms.
proof fn two_terms(
  storey: Storey,
  bay: Int,
  span: Int,
  amount: Int,
  left: Bay,
  right: Bay,
  end: Int,
) {
  require 0 <= end <= bay_count
  require every post in 0..bay_count {
    post == left or post == right or not is_nearest(storey, bay, post)
  }

  decreases end
  claim range_list(0, end).sum(post => share_across(storey, bay, span, post, amount))
    == (if left < end { share_across(storey, bay, span, left, amount) } else { 0 })
      + (if right < end and right != left {
        share_across(storey, bay, span, right, amount)
      } else {
        0
      })

  if end > 0 { two_terms(storey, bay, span, amount, left, right, end - 1) }
}

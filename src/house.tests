import ./sketch { house_of, ruin, stacked, stacked_ruin, storeys_of }

fn stands(rows: [Str]) -> Bool { House.of(storeys_of(rows)) is not none }

test "a ceiling hangs from a post by an unbroken run of ceilings" {
  expect stands([])
  expect stands(["=============", "W"])
  expect stands(["=============", "            W"])
  expect not stands(["== ==", "W"])
  expect not stands([" ====", "W"])
}

test "a hollow wall holds nothing up" {
  expect stands(["===", "W h"])
  expect not stands(["===", "h h"])
}

test "an upright and rubble each need a floor" {
  expect stands(["  G", "===", "W"])
  expect not stands(["   G", "===", "W"])

  var storeys = storeys_of(["===", "W"])
  storeys[1][2].rubble = 5
  expect House.of(storeys) is not none
  storeys[1][3].rubble = 5
  expect House.of(storeys) is none
}

test "a piece can't be removed while it's the only support of another" {
  building = house_of(["  G  ", "=====", "W h W"])
  expect building.with_piece(ceiling_at(0, 2), none) is none

  one_wall = building.with_piece(upright_at(0, 0), none) else panic("the other wall holds it")
  expect one_wall.pieces().size == 8
  expect one_wall.with_piece(upright_at(0, 4), none) is none
  expect one_wall.with_piece(ceiling_at(0, 1), none) is none
  expect one_wall.with_piece(ceiling_at(0, 0), none) is not none
}

test "a stack needs a floor, and so pins the ceiling that it lies on" {
  bare = house_of(["===", "W"])
  expect bare.with_piece(ceiling_at(0, 2), none) is not none
  expect stacked(bare, 1, 2, "G").with_piece(ceiling_at(0, 2), none) is none
  expect stacked(bare, 0, 2, "G").with_piece(ceiling_at(0, 2), none) is not none
}

test "an upright that breaks leaves its load to the others" {
  after = house_of(["===", "W W"]).after_breaking([upright_at(0, 0)])
  var expected = storeys_of(["===", "  W"])
  expected[0][0].rubble = 5
  expect after.storeys == expected
}

test "a ceiling that breaks brings down what stood on it and what hung from it" {
  after = house_of(["  ^^", "  G ", "====", "W"]).after_breaking([ceiling_at(0, 2)])
  var expected = storeys_of(["==", "W"])
  expected[0][2].rubble = 8 + 3 + 4
  expected[0][3].rubble = 8 + 4
  expect after.storeys == expected
}

test "rubble lies on the first floor beneath, and falls again with that floor" {
  once = house_of(["^^", "G ", "==", "W "]).after_breaking([ceiling_at(1, 1)])
  expect once.storeys[1][1].rubble == 8 and once.storeys[0][1].rubble == 0
  twice = once.after_breaking([ceiling_at(0, 1)])
  expect twice.storeys[1][1].rubble == 0 and twice.storeys[0][1].rubble == 12
}

test "a stack that loses its floor lands as rubble of the same weight" {
  after = stacked(house_of(["===", "W"]), 1, 2, "GP").after_breaking([ceiling_at(0, 2)])
  var expected = storeys_of(["==", "W"])
  expected[0][2].rubble = 4 + 3 + 9
  expect after.storeys == expected
}

test "a piece that comes down in a room smashes the whole stack there, and no other" {
  building = stacked(stacked(house_of(["===", "W G"]), 0, 2, "GP"), 0, 1, "W")
  (broken, weight) = each((ceiling_at(0, 2), 4), (upright_at(0, 2), 3))
  after = building.after_breaking([broken])
  expect after.storeys[0][2].stack.is_empty() and after.storeys[0][2].rubble == weight + 3 + 9
  expect after.storeys[0][1] == building.storeys[0][1]
}

test "a ceiling shelters the stack under it" {
  building = stacked(house_of(["^^", "G ", "==", "W "]), 0, 1, "P")
  expect building.after_breaking([ceiling_at(1, 1)]).storeys[0] == building.storeys[0]
}

// A slow model, which spreads support out from the ground until it reaches nothing new.
fn model_survivors(building: House, broken: [Place]) -> Set<Place> {
  var held = Set<Place>()
  loop {
    count = held.size
    for (place, _) in building.pieces() {
      Spot { level, bay } = place.spot
      is_held = if place.part is :upright {
        level == 0 or held.has(ceiling_at(level - 1, bay))
      } else {
        (held.has(upright_at(level, bay)) and building.room(place.spot).upright?.is_hollow == false)
          or (bay > 0 and held.has(ceiling_at(level, bay - 1)))
          or (bay + 1 < bay_count and held.has(ceiling_at(level, bay + 1)))
      }

      if is_held and not broken.has(place) { held.add(place) }
    }

    if held.size == count { return held }
  }
}

test "a collapse in any ruin spares just what's still supported" (seed: Int, broken: [Place]) {
  building = ruin(seed)
  survivors = building.after_breaking(broken).pieces().map(((place, _)) => place)
  expect Set.of(survivors) == model_survivors(building, broken)
}

// A slow model, which drops each fallen piece and each floorless heap by itself, and then smashes
// the stacks that they landed on.
fn model_rooms(building: House, survivors: Set<Place>) -> Storeys {
  var storeys = copy building.storeys, falls = List<(Spot, Int)>()
  for (place, piece) in building.pieces() {
    if survivors.has(place) { continue }
    edit room = storeys[place.spot.level][place.spot.bay]
    if place.part is :upright { room.upright = none } else { room.ceiling = none }
    falls.push((place.spot, piece.kind.weight))
  }

  for spot in all_spots() {
    if spot.level == 0 or survivors.has(ceiling_at(spot.level - 1, spot.bay)) { continue }
    edit room = storeys[spot.level][spot.bay]
    for piece in replace(edit room.stack, []) { falls.push((spot, piece.kind.weight)) }
    if room.rubble > 0 { falls.push((spot, replace(edit room.rubble, 0))) }
  }

  for (spot, weight) in falls {
    var level = spot.level
    while level > 0 and not survivors.has(ceiling_at(level - 1, spot.bay)) { level -= 1 }
    edit room = storeys[level][spot.bay]
    room.rubble += weight
    for piece in replace(edit room.stack, []) { room.rubble += piece.kind.weight }
  }

  storeys
}

test "a collapse in any ruin smashes just the stacks that it hits" (seed: Int, broken: [Place]) {
  building = stacked_ruin(seed)
  expect building.after_breaking(broken).storeys
    == model_rooms(building, model_survivors(building, broken))
}

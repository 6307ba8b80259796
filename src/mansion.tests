import ./piece { gold_price }

const visitor_weight = 15

fn staircases(building: House) -> List<Spot> {
  building.pieces().filter(((_, piece)) => piece.kind is :stairs).map(((place, _)) => place.spot)
}

test "a number always gives the same mansion, and the next gives another" (number: u32) {
  expect build(number, visitor_weight) == build(number, visitor_weight)
  expect build(number, visitor_weight) != build(Int(number) + 1, visitor_weight)
}

test "a staircase leads to each upper floor, and the yard is clear" (number: Int) {
  building = build(number, visitor_weight)
  expect staircases(building).map(spot => spot.level) == [0, 1, 2]
  for spot in staircases(building) { expect building.room(spot).ceiling?.kind == :beam }
  expect building.storeys.all(storey => storey[0] == Room {})
}

test "some uprights are hollow" {
  expect build(7, visitor_weight).pieces().any(((_, piece)) => piece.is_hollow)
}

test "the two most valuable pieces hold up the upper staircases" (number: Int) {
  building = build(number, visitor_weight)
  dearest = building.pieces().sorted_by(((_, piece)) => -piece.price)
  for level, (place, piece) in dearest[..2] {
    expect place == upright_at(level, staircases(building)[level + 1].bay) and not piece.is_hollow
  }

  expect dearest.count(((_, piece)) => piece.price >= gold_price) == 3
}

test "an untouched mansion bears its visitor anywhere" (number: Int, spot: Spot) {
  building = build(number, visitor_weight)
  if not building.has_floor(spot) { return }
  carried = Loads.of(building, Visitor { spot, weight: visitor_weight })
  for (place, _) in building.pieces() { expect not carried.overloads(building, place) }
}

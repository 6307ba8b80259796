import ./sketch { house_of, storeys_of }

fn stands(rows: [Str]) -> Bool { House.of(storeys_of(rows)) is not none }

test "a ceiling hangs from a post by an unbroken run of ceilings" {
  expect stands([])
  expect stands(["=============", "W"])
  expect stands(["=============", "            W"])
  expect not stands(["== ==", "W"])
  expect not stands([" ====", "W"])
}

test "a hollow wall holds nothing up" {
  expect stands(["===", "W h"])
  expect not stands(["===", "h h"])
}

test "an upright and rubble each need a floor" {
  expect stands(["  G", "===", "W"])
  expect not stands(["   G", "===", "W"])

  var storeys = storeys_of(["===", "W"])
  storeys[1][2].rubble = 5
  expect House.of(storeys) is not none
  storeys[1][3].rubble = 5
  expect House.of(storeys) is none
}

test "a piece can't be removed while it's the only support of another" {
  building = house_of(["  G  ", "=====", "W h W"])
  expect building.with_piece(ceiling_at(0, 2), none) is none

  one_wall = building.with_piece(upright_at(0, 0), none) else panic("the other wall holds it")
  expect one_wall.pieces().size == 8
  expect one_wall.with_piece(upright_at(0, 4), none) is none
  expect one_wall.with_piece(ceiling_at(0, 1), none) is none
  expect one_wall.with_piece(ceiling_at(0, 0), none) is not none
}

// Lets a test draw a house as rows of text, with a row of ceilings above each row of uprights.
import random
import ./house { House, Place, Room, Spot, Storeys, bay_count, ceiling_at, level_count, upright_at }
import ./piece { Kind, Piece }

table kind_of(letter: u8) -> Kind? {
  '='        => :beam
  '^'        => :roof
  'W' or 'h' => :wall
  'G'        => :window
  'P'        => :pillar
  'S'        => :stairs
  'i'        => :prop
  else       => none
}

// An h is a hollow wall. Each piece is worth £100, and is too strong to break.
fn piece_of(letter: u8) -> Piece? {
  Piece { kind: try kind_of(letter), strength: 9999, price: 100, is_hollow: letter == 'h' }
}

pub fn storeys_of(rows: [Str]) -> Storeys {
  var storeys: Storeys = [[Room {}; bay_count]; level_count]
  for from_ground, row in rows.reversed() {
    for bay, letter in row.bytes {
      edit room = storeys[from_ground / 2][bay]
      if from_ground % 2 == 0 {
        room.upright = piece_of(letter)
      } else {
        room.ceiling = piece_of(letter)
      }
    }
  }

  storeys
}

pub fn house_of(rows: [Str]) -> House {
  House.of(storeys_of(rows)) else panic("the sketch has a piece in the air")
}

pub fn weakened(building: House, place: Place, strength: Size) -> House {
  found = building.piece(place) else panic("the sketch has no piece there")
  building.with_piece(place, Piece { ..found, strength }) else panic("strength isn't support")
}

// The same house with a stack in one room, whose pieces are written as they are in a sketch.
pub fn stacked(building: House, level: house.Level, bay: house.Bay, letters: Str) -> House {
  stack = letters.bytes.map(letter => piece_of(letter) else panic("that letter isn't a piece"))
  building.with_stack(Spot { level, bay }, stack)
}

// A house of any shape, with holes, overhangs, rubble and weak pieces.
pub fn ruin(seed: Int) -> House {
  var rng = random.new(seed), building = house_of([])
  for level in 0..level_count {
    for _ in 0..16 {
      bay = rng.below(bay_count)
      kind = rng.choice(Kind.all) else panic("there are kinds")
      place = if kind is :beam | :roof { ceiling_at(level, bay) } else { upright_at(level, bay) }
      piece = Piece {
        kind: if place.part is :upright and rng.below(3) == 0 { :stairs } else { kind },
        strength: rng.between(5, 150),
        price: rng.below(500),
        is_hollow: rng.below(4) == 0,
      }

      if place.part is :upright and rng.below(2) == 0 { continue }
      if building.with_piece(place, piece) is some(larger) { building = larger }
      for beside in max(bay - 1, 0)..min(bay + 2, bay_count) {
        beam = Piece { kind: :beam, strength: rng.between(5, 80), price: rng.below(50) }
        if building.with_piece(ceiling_at(level, beside), beam) is some(larger) {
          building = larger
        }
      }
    }

    var storeys = copy building.storeys
    storeys[level][rng.below(bay_count)].rubble = rng.below(20)
    if House.of(storeys) is some(littered) { building = littered }
  }

  building
}

// The same ruin, with a stack on about one floor in five.
pub fn stacked_ruin(seed: Int) -> House {
  var rng = random.new(seed), building = ruin(seed)
  kinds = Kind.all.filter(kind => kind is not :prop)
  for spot in house.all_spots() {
    if not building.has_floor(spot) or rng.below(5) > 0 { continue }
    stack = List.filled_by(rng.between(1, 3), _ => Piece {
      kind: rng.choice(kinds) else panic("there are kinds"),
      strength: 0,
      price: 100 * rng.between(1, 4),
    })

    building = building.with_stack(spot, stack)
  }

  building
}

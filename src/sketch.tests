// Lets a test draw a house as rows of text, with a row of ceilings above each row of uprights.
import ./house { House, Place, Room, Storeys, bay_count, level_count }
import ./piece { Kind, Piece }

table kind_of(letter: u8) -> Kind? {
  '='        => :beam
  '^'        => :roof
  'W' or 'h' => :wall
  'G'        => :window
  'P'        => :pillar
  'S'        => :stairs
  'i'        => :prop
  else       => none
}

// An h is a hollow wall. Each piece is worth £100, and is too strong to break.
fn piece_of(letter: u8) -> Piece? {
  Piece { kind: try kind_of(letter), strength: 9999, price: 100, is_hollow: letter == 'h' }
}

pub fn storeys_of(rows: [Str]) -> Storeys {
  var storeys: Storeys = [[Room {}; bay_count]; level_count]
  for from_ground, row in rows.reversed() {
    for bay, letter in row.bytes {
      edit room = storeys[from_ground / 2][bay]
      if from_ground % 2 == 0 {
        room.upright = piece_of(letter)
      } else {
        room.ceiling = piece_of(letter)
      }
    }
  }

  storeys
}

pub fn house_of(rows: [Str]) -> House {
  House.of(storeys_of(rows)) else panic("the sketch has a piece in the air")
}

pub fn weakened(building: House, place: Place, strength: Size) -> House {
  found = building.piece(place) else panic("the sketch has no piece there")
  building.with_piece(place, Piece { ..found, strength }) else panic("strength isn't support")
}

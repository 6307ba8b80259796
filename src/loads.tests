import ./house { ceiling_at, upright_at }
import ./sketch { house_of, ruin, stacked, stacked_ruin, weakened }

const nobody = Visitor { spot: Spot { level: 0, bay: 0 }, weight: 0 }

fn ground_floor(rows: [Str], visitor: Visitor = nobody) -> StoreyLoads {
  Loads.of(house_of(rows), visitor).storeys[0]
}

// A beam weighs 4, a wall 5 and a window 3.
test "a hanging beam goes to the nearest post, and a tie is split" {
  loads = ground_floor(["=====", "W   W"])
  expect loads.uprights[..5] == [15, 0, 0, 0, 15]
  expect loads.ceilings[..5] == [0, 6, 4, 6, 0]
}

test "the left post gets the odd unit of a tie" {
  expect ground_floor([" G ", "===", "W W"]).uprights[..3] == [13, 0, 12]
}

test "an overhang loads each beam on the way to its post" {
  loads = ground_floor(["G   ", "====", "   W"])
  expect loads.ceilings[..4] == [7, 11, 15, 0]
  expect loads.uprights[3] == 24
}

test "no load crosses a gap, even to a nearer post" {
  expect ground_floor(["==== =", "W    W"]).uprights[..6] == [21, 0, 0, 0, 0, 9]
}

test "a hollow wall carries only itself" {
  expect ground_floor(["===", "WhW"]).uprights[..3] == [11, 5, 11]
}

test "a visitor loads the floor that she stands on" {
  upstairs = Visitor { spot: Spot { level: 1, bay: 1 }, weight: 10 }
  expect ground_floor(["====", "W  W"], upstairs).uprights[..4] == [23, 0, 0, 13]

  downstairs = Visitor { spot: Spot { level: 0, bay: 1 }, weight: 10 }
  expect ground_floor(["====", "W  W"], downstairs).floors[..4] == [13, 10, 0, 13]
}

test "a visitor loads each beam between her and the post" {
  at_the_end = Visitor { spot: Spot { level: 1, bay: 3 }, weight: 10 }
  expect ground_floor(["====", "W"], at_the_end).ceilings[..4] == [0, 22, 18, 14]
}

test "a stack loads each beam between it and the post" {
  building = stacked(house_of(["====", "W"]), 1, 3, "WW")
  expect Loads.of(building, nobody).storeys[0].ceilings[..4] == [0, 22, 18, 14]
}

test "a piece is overloaded only past its strength" {
  building = house_of(["==", "W"])
  loads = Loads.of(building, nobody)
  expect not loads.overloads(weakened(building, upright_at(0, 0), 13), upright_at(0, 0))
  expect loads.overloads(weakened(building, upright_at(0, 0), 12), upright_at(0, 0))
  expect loads.overloads(weakened(building, ceiling_at(0, 1), 3), ceiling_at(0, 1))
  expect not loads.overloads(weakened(building, ceiling_at(0, 0), 0), ceiling_at(0, 0))
}

// A slow model, which carries each piece's weight down one floor at a time, a bay at a time.
fn model_loads(building: House, visitor: Visitor) -> Map<Place, Int> {
  var carried = Map<Place, Int>(), above = List.filled(bay_count, 0)
  for level in reverse 0..level_count {
    rooms = building.storeys[level]
    for bay, room in rooms {
      if room.upright is some(piece) {
        carried.get_or_insert(upright_at(level, bay), 0) += piece.kind.weight
      }

      ceiling = room.ceiling else continue
      amount = ceiling.kind.weight + above[bay]
      posts = nearest_posts(rooms, bay)
      for index, post in posts {
        share = amount / posts.size + if index == 0 { amount % posts.size } else { 0 }
        var at = bay
        while at != post {
          carried.get_or_insert(ceiling_at(level, at), 0) += share
          at += (post - at).sign()
        }

        carried.get_or_insert(upright_at(level, post), 0) += share
      }
    }

    for bay, room in rooms {
      above[bay] = room.rubble + (carried.get(upright_at(level, bay)) else 0)
      for piece in room.stack { above[bay] += piece.kind.weight }
    }

    if visitor.spot.level == level { above[visitor.spot.bay] += visitor.weight }
  }

  carried
}

fn nearest_posts(rooms: Storey, bay: Int) -> List<Int> {
  var posts = List<Int>()
  for post, room in rooms {
    is_joined = rooms[min(bay, post)..max(bay, post) + 1].all(each => each.ceiling is not none)
    if is_joined and room.upright is some(piece) and not piece.is_hollow { posts.push(post) }
  }

  nearest = posts.map(post => (post - bay).abs()).min()
  posts.filter(post => (post - bay).abs() == nearest)
}

test "the loads in any ruin match a slow model's, wherever she stands" (seed: Int, weight: u8) {
  building = each(ruin(seed), stacked_ruin(seed))
  upstairs = house.all_spots().filter(spot => spot.level > 0 and building.has_floor(spot))
  for visitor in [nobody] + upstairs.map(spot => Visitor { spot, weight }) {
    loads = Loads.of(building, visitor)
    expected = model_loads(building, visitor)
    for (place, _) in building.pieces() { expect loads.on(place) == (expected.get(place) else 0) }
  }
}

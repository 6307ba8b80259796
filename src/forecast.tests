import random
import ./house { Bay, ceiling_at, upright_at }
import ./moves { gallery, in_mansion, played }
import ./sketch { house_of, ruin, stacked_ruin, weakened }

test "a forecast names only what she has tapped" {
  start = gallery(upright_at(0, 5), 18)
  expect of_prying(played(start, ">>>")) is :untapped
  expect of_prying(played(start, ">>>t")) == :shift([], true)
  expect of_prying(played(start, ">t>>>>t<<t")) == :shift([upright_at(0, 5)], false)
}

test "during a creak, a pry is forecast as usual only if it eases all that's creaking" {
  // The prop is overloaded, and taking it back puts the load where it was.
  propped = played(Game.new(house_of([" ^^^^^^^", "    W", " =======", " W     W"])), ">t>>>b")
  expect propped.creaking() == [upright_at(0, 4)] and of_prying(propped) == :shift([], true)

  // The far wall creaks once the window is out, and prying the beam over her head wouldn't ease it.
  hall = played(Game.new(weakened(house_of([" ======", " SG  W"]), upright_at(0, 5), 18)), ">>tp")
  expect hall.creaking() == [upright_at(0, 5)] and of_prying(hall) is :collapse
}

test "in any ruin, a pry that's called safe sets off no new creak" (seed: Int) {
  menu: List<Action> = [:right, :right, :up, :left, :tap, :tap, :tap, :pry]
  var current = Game.new(each(ruin(seed), stacked_ruin(seed))), rng = random.new(seed)
  for _ in 0..40 {
    known = of_prying(current) catch _ { none }
    if known is some(:shift([], false)) {
      (before, pried) = (current.loads(), current.after_move(:pry))
      for (place, _) in pried.house.pieces() {
        expect current.knows(place) or pried.loads().on(place) <= before.on(place)
      }

      expect pried.creaking().all(place => current.creaking().has(place))
    }

    current = current.after(menu[rng.below(menu.size)]) catch _ { continue }
  }
}

test "dust falls where a collapse would land" {
  expect dust_spots(gallery(ceiling_at(0, 3), 3)).is_empty()
  expect dust_spots(played(gallery(ceiling_at(0, 3), 3), ">>>p"))
    == [Spot { level: 0, bay: 3 }, Spot { level: 1, bay: 3 }]
}

test "dust falls under every creak, however far from her" {
  hall = weakened(house_of([" =========", " W   W   W"]), ceiling_at(0, 3), 3)
  twice = Game.new(weakened(hall, ceiling_at(0, 7), 3))
  expect dust_spots(twice).map(spot => (spot.level, spot.bay)) == [(0, 3), (0, 7), (1, 3), (1, 7)]
}

test "dust falls where her own pry would bring a collapse down on her" {
  day = in_mansion(639, ">>>p>")
  expect played(day, "p").ending == :hurt and played(day, ".").ending is none
  expect dust_spots(day).has(day.spot)
  expect not dust_spots(day).has(played(day, ">").spot)
}

test "in any ruin, no move that ends in a room with no dust is hurt" (seed: Int) {
  menu: List<Action> = [:right, :right, :right, :up, :up, :left, :pry, :wait]
  var current = Game.new(ruin(seed)), rng = random.new(seed)
  for _ in 0..30 {
    dusty = dust_spots(current)
    for action in Action.all {
      moved = current.after_move(action) catch _ { continue }
      if current.after(action).ending == :hurt { expect dusty.has(moved.spot) }
    }

    current = current.after(menu[rng.below(menu.size)]) catch _ { continue }
  }
}

// The rooms that lose their floor or gain rubble if she waits, of those that she could stand in.
fn wrecked_by_waiting(state: Game) -> List<Spot> {
  later = played(state, ".").house
  house.all_spots().filter(spot => {
    can_stand(state.house, spot)
      and (not later.has_floor(spot) or later.room(spot).rubble != state.house.room(spot).rubble)
  })
}

test "on every floor, dust falls just where waiting or her own pry would do harm" (
  number: u32,
  bay: Bay,
) {
  start = in_mansion(number)
  var current = played(start, ">".repeat(bay) + "p") catch _ { return }
  while current.ending is none and not current.creaking().is_empty() {
    var expected = Set.of(wrecked_by_waiting(current))
    pried = current.after(:pry) catch _ { none }
    if pried?.ending == :hurt { expected.add(current.spot) }
    expect Set.of(dust_spots(current)) == expected

    current = current.after(:left) catch :edge { played(current, ".") }
  }
}

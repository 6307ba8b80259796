import ./house { ceiling_at, upright_at }
import ./moves { played }
import ./sketch { house_of, weakened }

fn cottage() -> Game {
  Game.new(house_of([
    " ^^^^  ",
    " G  W  ",
    " ====^^",
    " WShG P",
  ]))
}

test "she walks past uprights, and climbs only by a staircase" {
  expect played(cottage(), ">>>>").spot == Spot { level: 0, bay: 4 }
  expect played(cottage(), ">>^>").spot == Spot { level: 1, bay: 3 }
  expect played(cottage(), ">>^v").spot == Spot { level: 0, bay: 2 }
  expect played(cottage(), ">^") fails :no_stairs
  expect played(cottage(), ">>v") fails :no_stairs
  expect played(cottage(), ">>^>v") fails :no_stairs
}

test "she doesn't step off a floor, onto a roof or out of the grounds" {
  expect played(cottage(), ">>^<<") fails :no_floor
  expect played(cottage(), ">>^>>>") fails :roof
  expect played(cottage(), "<") fails :edge
  expect played(cottage(), ">".repeat(13)) fails :edge
}

test "stairs, a haul and rubble each take longer" {
  expect played(cottage(), ">>").minutes == 2
  expect played(cottage(), ">>^").minutes == 2 + 3
  expect played(cottage(), ">>^<p>v").minutes == 6 + 15 + 2 + 6

  littered = Game.new(cottage().house.after_breaking([upright_at(0, 6)]))
  expect played(littered, ">>>>>>").minutes == 6 + 2
}

test "she pries the upright first, and then the ceiling" {
  game = played(cottage(), ">>>pp")
  expect game.haul.map(piece => piece.kind) == [:wall, :beam]
  expect game.house.piece(ceiling_at(0, 3)) is none
  expect played(game, "p") fails :nothing_to_pry
}

test "she can carry only so much, and is paid at the cart" {
  laden = played(cottage(), ">p>>p")
  expect laden.haul_weight() == max_haul and laden.takings() == 0
  expect played(laden, ">p") fails :too_heavy

  back = played(laden, "<<<")
  expect back.haul.is_empty() and back.takings() == 200
  expect played(back, "><").takings() == 200
}

test "a piece that alone holds something up is pinned" {
  expect played(cottage(), ">>>>pp") fails :pinned
}

test "a staircase that's taken can't be climbed" {
  expect played(cottage(), ">>p^") fails :no_stairs
}

test "leaving from the cart keeps the takings, and from indoors costs half" {
  sold = played(cottage(), ">p<")
  expect played(sold, "e").ending == :drove_off and played(sold, "e").profit() == 100
  expect played(sold, ">e").ending == :caught_indoors and played(sold, ">e").profit() == 50
  expect played(sold, "e.") fails :day_over
}

test "the crew comes at dusk, and a step that's begun before then is finished" {
  late = played(cottage(), ">p" + ".".repeat(583))
  expect late.minutes == 599 and late.ending is none
  expect played(late, ".").ending == :caught_indoors and played(late, ".").profit() == 0
  expect played(late, "<").ending == :drove_off and played(late, "<").profit() == 100
}

// Without the window, the wall in bay 5 carries 19, and 21 once she's upstairs on its side.
fn gallery(weak: Place, strength: Size) -> Game {
  Game.new(weakened(house_of([" ======", " S G W"]), weak, strength))
}

test "an overloaded piece creaks for a turn, and then breaks" {
  pried = played(gallery(upright_at(0, 5), 18), ">>>p")
  expect pried.creaking() == [upright_at(0, 5)]

  later = played(pried, "<")
  expect later.house.piece(upright_at(0, 5)) is none and later.house.storeys[0][5].rubble == 5
  expect later.ending is none and later.creaking().is_empty()
}

test "a piece that's relieved in time stops creaking" {
  upstairs = played(gallery(upright_at(0, 5), 16), ">^>>>>")
  expect upstairs.creaking() == [upright_at(0, 5)]
  expect played(upstairs, "<").creaking().is_empty()
  expect played(upstairs, "<").house == upstairs.house
  expect played(upstairs, ">").house.piece(upright_at(0, 5)) is none
}

test "each piece in a chain of failures gives its own warning" {
  start = gallery(upright_at(0, 5), 18)
  pried = played(Game.new(weakened(start.house, ceiling_at(0, 2), 19)), ">>>p<")
  expect pried.creaking() == [ceiling_at(0, 2)]
  expect played(pried, "<").house.pieces().size == 2
  expect played(pried, "<").ending is none
}

test "she's hurt by what lands in her room, and loses half" {
  under = played(gallery(ceiling_at(0, 3), 3), ">>>>>p<<<<<>>>")
  expect under.ending is none
  expect played(under, "p").creaking() == [ceiling_at(0, 3)]
  expect played(under, "p.").ending == :hurt and played(under, "p.").profit() == 50
  expect played(under, "p<").ending is none

  // This ceiling wasn't overloaded, but it hung from the one that was.
  expect played(under, "p>").ending == :hurt
}

test "she falls with her floor" {
  fallen = played(gallery(ceiling_at(0, 6), 5), ">^>>>>>.")
  expect fallen.ending == :hurt and fallen.spot == Spot { level: 0, bay: 6 }
}

test "a refused action doesn't use up the warning" {
  pried = played(gallery(upright_at(0, 5), 18), ">>>p")
  expect played(pried, "^") fails :no_stairs
}

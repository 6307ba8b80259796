import ./house { ceiling_at, upright_at }
import ./moves { played }
import ./sketch { house_of }

fn cottage() -> Game {
  Game.new(house_of([
    " ^^^^  ",
    " G  W  ",
    " ====^^",
    " WShG P",
  ]))
}

test "she walks past uprights, and climbs only by a staircase" {
  expect played(cottage(), ">>>>").spot == Spot { level: 0, bay: 4 }
  expect played(cottage(), ">>^>").spot == Spot { level: 1, bay: 3 }
  expect played(cottage(), ">>^v").spot == Spot { level: 0, bay: 2 }
  expect played(cottage(), ">^") fails :no_stairs
  expect played(cottage(), ">>v") fails :no_stairs
  expect played(cottage(), ">>^>v") fails :no_stairs
}

test "she doesn't step off a floor, onto a roof or out of the grounds" {
  expect played(cottage(), ">>^<<") fails :no_floor
  expect played(cottage(), ">>^>>>") fails :roof
  expect played(cottage(), "<") fails :edge
  expect played(cottage(), ">".repeat(13)) fails :edge
}

test "stairs, a haul and rubble each take longer" {
  expect played(cottage(), ">>").minutes == 2
  expect played(cottage(), ">>^").minutes == 2 + 3
  expect played(cottage(), ">>^<p>v").minutes == 6 + 15 + 2 + 6

  littered = Game.new(cottage().house.after_breaking([upright_at(0, 6)]))
  expect played(littered, ">>>>>>").minutes == 6 + 2
}

test "she pries the upright first, and then the ceiling" {
  game = played(cottage(), ">>>pp")
  expect game.haul.map(piece => piece.kind) == [:wall, :beam]
  expect game.house.piece(ceiling_at(0, 3)) is none
  expect played(game, "p") fails :nothing_to_pry
}

test "she can carry only so much, and is paid at the cart" {
  laden = played(cottage(), ">p>>p")
  expect laden.haul_weight() == max_haul and laden.takings() == 0
  expect played(laden, ">p") fails :too_heavy

  back = played(laden, "<<<")
  expect back.haul.is_empty() and back.takings() == 200
  expect played(back, "><").takings() == 200
}

test "a piece that alone holds something up is pinned" {
  expect played(cottage(), ">>>>pp") fails :pinned
}

test "a staircase that's taken can't be climbed" {
  expect played(cottage(), ">>p^") fails :no_stairs
}

test "leaving from the cart keeps the takings, and from indoors costs half" {
  sold = played(cottage(), ">p<")
  expect played(sold, "e").ending == :drove_off and played(sold, "e").profit() == 100
  expect played(sold, ">e").ending == :caught_indoors and played(sold, ">e").profit() == 50
  expect played(sold, "e.") fails :day_over
}

test "the crew comes at dusk, and a step that's begun before then is finished" {
  late = played(cottage(), ">p" + ".".repeat(583))
  expect late.minutes == 599 and late.ending is none
  expect played(late, ".").ending == :caught_indoors and played(late, ".").profit() == 0
  expect played(late, "<").ending == :drove_off and played(late, "<").profit() == 100
}

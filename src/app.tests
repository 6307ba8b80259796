import ./house { ceiling_at, upright_at }
import ./loads { Loads, Visitor }
import ./moves { gallery }
import ./sketch { house_of, weakened }

// The beam in bay 3 creaks under her, and still does when she's one bay further on.
fn upstairs() -> App {
  building = weakened(house_of([" ======", " S"]), ceiling_at(0, 3), 16)
  var state = App { number: 0, game: Game.new(building), rival_profit: 0, message: "" }
  state.act(:turn(:right), 0s)
  state.act(:turn(:up), 0s)
  state
}

test "a held key stops at a creak, for as long as it's held" {
  var state = upstairs()
  for repeat in 0..100 { state.act(:turn(:right), 30ms * repeat) }
  expect state.game.spot.bay == 3 and state.game.creaking() == [ceiling_at(0, 3)]

  state.act(:turn(:right), 4s)
  expect state.game.ending == :hurt
}

test "it stops whatever the keyboard's delay and rate, and whichever press set off the creak" {
  (delay, gap) = (each(100ms, 250ms, 500ms, 660ms, 1s, 1999ms), each(15ms, 90ms, 299ms))
  var state = upstairs()
  if each(true, false) { state.act(:turn(:right), 9900ms) }
  state.act(:turn(:right), 10s)
  for repeat in 0..40 { state.act(:turn(:right), 10s + delay + gap * repeat) }
  expect state.game.spot.bay == 3 and state.game.creaking() == [ceiling_at(0, 3)]
}

test "the same key answers a creak after a pause, or at the second try" {
  var patient = upstairs()
  patient.act(:turn(:right), 0s)
  patient.act(:turn(:right), 10s)
  var hasty = copy patient

  patient.act(:turn(:right), 12s)
  expect patient.game.spot.bay == 4

  hasty.act(:turn(:right), 10500ms)
  expect hasty.game.spot.bay == 3 and hasty.has_ignored_key
  hasty.act(:turn(:right), 10800ms)
  expect hasty.game.spot.bay == 4 and not hasty.has_ignored_key
}

// The wall in bay 5 creaks once the window is out, and the beam in bay 2 once that wall has gone.
fn at_the_window() -> App {
  building = weakened(gallery(upright_at(0, 5), 18).house, ceiling_at(0, 2), 19)
  var state = App { number: 0, game: Game.new(building), rival_profit: 0, message: "" }
  for _ in 0..3 { state.act(:turn(:right), 0s) }
  state
}

test "a held key of any kind stops, and at each creak of a chain" {
  var state = at_the_window()
  for repeat in 0..10 { state.act(:turn(:pry), 30ms * repeat) }
  expect state.game.creaking() == [upright_at(0, 5)] and state.game.haul.size == 1

  action = each(Action.left, :wait)
  for repeat in 10..20 { state.act(:turn(action), 30ms * repeat) }
  expect state.game.creaking() == [ceiling_at(0, 2)] and state.game.ending is none
}

test "a held d stops at a creak too" {
  var state = at_the_window()
  state.act(:turn(:pry), 0s)
  for repeat in 1..10 { state.act(:turn(:put_down), 30ms * repeat) }
  expect state.game.creaking() == [ceiling_at(0, 2)] and state.has_ignored_key
}

test "c is a key of its own, and isn't taken for the arrow that goes the same way" {
  var state = App.new(4)
  for action in List.filled(4, Action.right) + [:up] + List.filled(5, Action.right) + [:pry] {
    state.act(:turn(action), 0s)
  }

  if each(true, false) {
    state.act(:turn(:left), 0s)
    expect not state.game.creaking().is_empty()
    state.act(:walk_back, 30ms)
    expect state.game.spot == game.yard
  } else {
    state.act(:walk_back, 0s)
    expect not state.game.creaking().is_empty()
    expect state.game.spot.bay == 8
    state.act(:turn(:left), 30ms)
    expect state.game.spot.bay == 7
  }
}

test "playing again forgets the last day" {
  var state = upstairs()
  for _ in 0..3 { state.act(:turn(:right), 0s) }
  state.replay()
  expect state == App.new(0)
}

test "a refused key doesn't let a held one through" {
  var state = upstairs()
  for action in [Action.right, :right, :up, :right] { state.act(:turn(action), 10s) }
  expect state.game.spot.bay == 3
}

test "another key answers a creak at once" {
  var state = upstairs()
  state.act(:turn(:right), 0s)
  state.act(:turn(:right), 30ms)
  state.act(:turn(:left), 60ms)
  expect state.game.spot.bay == 2 and state.game.creaking().is_empty()
}

test "the mansion that's played bears her with a full haul, and has no props of its own" (
  number: u32,
) {
  start = App.new(number).game
  unladen = start.loads().storeys[0].floors[game.yard.bay]
  pieces = start.house.pieces()
  for spot in house.all_spots() {
    if not start.house.has_floor(spot) { continue }
    carried = Loads.of(start.house, Visitor { spot, weight: unladen + game.max_haul })
    expect pieces.all(((place, _)) => not carried.overloads(start.house, place))
  }

  expect pieces.all(((_, piece)) => piece.kind is not :prop)
}

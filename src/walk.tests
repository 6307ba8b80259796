import random
import ./house { Spot }
import ./moves { in_mansion, played }
import ./stepping

test "she takes the steps that the arrows would, with a haul or without" {
  start = in_mansion(62, each(">>^>>>^<p", ">>^>>>^<"))
  walk = to_cart(start)
  expect walk.steps == [:right, :down, :left, :left, :left, :down, :left, :left]
  expect walk.end == played(start, ">v<<<v<<")
}

test "it's refused at the cart, with no way out, and once the day is over" {
  expect to_cart(in_mansion(62)) fails :at_cart
  expect to_cart(in_mansion(204, ">>^p<...")) fails :no_way_out
  expect to_cart(in_mansion(each(62, 204), each("e", ">e", ">>^e"))) fails :day_over
}

test "those refusals come first, when there's dust too" {
  at_cart = in_mansion(15, ">p<")
  expect not forecast.dust_spots(at_cart).is_empty()
  expect to_cart(at_cart) fails :at_cart

  cut_off = in_mansion(204, ">>^p<.")
  expect not forecast.dust_spots(cut_off).is_empty()
  expect to_cart(cut_off) fails :no_way_out
}

test "she stops at a creak that her own weight starts, where one more step would hurt her" {
  start = in_mansion(45, ">>>>>^<<<<p")
  stopped = to_cart(start).end
  expect start.creaking().is_empty() and not stopped.creaking().is_empty()
  expect stopped.house == start.house and stopped.ending is none
  expect played(stopped, ">").ending == :hurt
  expect to_cart(stopped) fails :into_dust
}

test "she stops even at a creak that her next step would ease, and then walks on" {
  start = in_mansion(4, ">>>>^>>>>>p")
  stopped = to_cart(start).end
  expect stopped == played(start, "<") and not stopped.creaking().is_empty()
  expect to_cart(stopped).end == played(start, "<<<<<v<<<<")
  expect to_cart(stopped).end.house == start.house
}

test "a step into the dust is refused even where it would ease the creak" {
  start = in_mansion(53, ">>^<p")
  stopped = to_cart(start).end
  expect stopped == played(start, ">") and not stopped.creaking().is_empty()
  expect to_cart(stopped) fails :into_dust
  expect played(stopped, "v").creaking().is_empty() and played(stopped, "v").ending is none
}

test "she walks on after a crash that leaves all quiet" {
  start = in_mansion(58, ">>p")
  expect to_cart(start).end == played(start, "<<") and played(start, "<").house != start.house
}

test "she stops after a crash that starts another creak, or that cuts her off" {
  expect to_cart(in_mansion(2, ">>pb")).end == in_mansion(2, ">>pb<")

  cut_off = to_cart(in_mansion(231, ">>^>pb")).end
  expect cut_off == in_mansion(231, ">>^>pb<") and cut_off.way_out() is none
  expect cut_off.creaking().is_empty() and cut_off.ending is none
}

// A slow model: a player who takes one arrow at a time, and looks at the screen afresh after each.
fn by_arrows(start: Game) -> Game {
  var current = start
  while current.ending is none and current.way_out()?.steps is some([step, ..]) {
    if forecast.dust_spots(current).has(stepping.step(current.house, current.spot, step)) { break }

    current = current.after(step)
    if not current.creaking().is_empty() { break }
  }

  current
}

fn expect_an_ordinary_walk(start: Game) {
  expected = by_arrows(start)
  walk = to_cart(start) catch _ {
    expect expected == start
    return
  }

  expect walk.end == expected and walk.end.ending != :hurt
  if start.creaking().is_empty() { expect walk.end.house == start.house }
  if walk.end.spot == game.yard and walk.end.house == start.house {
    expect start.way_out()?.minutes == walk.end.minutes - start.minutes
  }
}

test "in any mansion, early or late, the walk goes as the model's does" (
  number: u32,
  spot: Spot,
  is_late: Bool,
) {
  menu: List<Action> = [:left, :right, :up, :down, :pry, :pry, :set_prop, :put_down, :wait]
  var current = in_mansion(number, if is_late { ".".repeat(545) } else { "" })
  var rng = random.new(number)
  inward = route.routes(current.house, game.yard, false).get(current.house.landing(spot))?.steps
  for action in (inward else []) + List.filled_by(15, _ => menu[rng.below(menu.size)]) {
    current = current.after(action) catch _ { continue }
    expect_an_ordinary_walk(current)
  }
}

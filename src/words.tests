import random
import ./house { ceiling_at, upright_at }
import ./moves { gallery, in_mansion, played, waited_out }
import ./sketch { house_of, ruin, stacked_ruin, weakened }
import ./walk

test pounds {
  0    => "£0"
  1310 => "£1,310"
  -40  => "-£40"
}

test "a tapped piece tells its load and its strength" {
  expect describe_target(played(gallery(upright_at(0, 5), 18), ">>>>>t"))
    == "Here: panelled wall, £100, weighs 5. It carries 15, and can take 18."
}

test "a pry is called safe only if she has tapped all that it would load" {
  start = gallery(upright_at(0, 5), 19)
  expect describe_forecast(played(start, ">>>t")).contains("pieces that you haven't tapped")
  expect describe_forecast(played(start, ">t>>>>t<<t")) == "Prying it would overload nothing."
}

test "a forecast ends at its marks once she has tapped all that the pry would load" {
  start = gallery(upright_at(0, 5), 18)
  expect describe_forecast(played(start, ">t>>>>t<<t"))
    == "Prying it would overload the piece marked ?"
}

test "she isn't told that she can stand still where that would hurt her too" {
  // Her floor creaks under her, whether or not she pries the window that stands on it.
  loft = weakened(house_of(["  G", " ==", " S"]), ceiling_at(0, 2), 7)
  above = played(Game.new(loft), ">^>")
  expect played(above, ".").ending == :hurt and played(above, "p").ending == :hurt
  expect describe_forecast(above) == ""
}

test "the creaking is said to stop only when it has" {
  upstairs = played(gallery(upright_at(0, 5), 17), ">^>>>>")
  expect narrate(upstairs, :left, played(upstairs, "<")) == "The creaking stops."

  // This step eases the wall, and overloads the beam beside it.
  both = played(Game.new(weakened(upstairs.house, ceiling_at(0, 4), 8)), ">^>>>>")
  expect both.creaking() == [upright_at(0, 5)]
  expect played(both, "<").creaking() == [ceiling_at(0, 4)]
  expect narrate(both, :left, played(both, "<")) == ""
}

test "a walk whose first step eases a creak tells of her arrival" {
  upstairs = played(gallery(upright_at(0, 5), 17), ">^>>>>")
  expect narrate_walk(upstairs, :left, walk.to_cart(upstairs).end) == "You walk back to the cart."
}

test "the verdict goes by her profit, and not by her takings" {
  day = played(gallery(upright_at(0, 5), 99), ">>>pb<<<e")
  expect day.takings() == 100 and day.profit() == 60
  expect verdict(day, 59).starts_with("You beat Careful Hob by £1.")
  expect verdict(day, 60).starts_with("You match Careful Hob")
  expect verdict(day, 61).starts_with("Careful Hob would have made £1 more.")
}

test "a prop that falls as soon as it's set is counted in the crash" {
  // Her floor creaks under her, and a prop on top of it is no help.
  loft = weakened(house_of([" ===", " W  ", " ===", " S"]), ceiling_at(0, 3), 7)
  above = played(Game.new(loft), ">^>>")
  expect above.creaking() == [ceiling_at(0, 3)]
  expect narrate(above, :set_prop, played(above, "b"))
    == "CRASH! 2 pieces come down, and £140 is smashed."
}

test "a crash adds a stack's prices to its sum, and counts only what was standing" {
  under = played(gallery(ceiling_at(0, 3), 3), ">>>p")
  expect narrate(under, :put_down, played(under, "d"))
    == "CRASH! The oak beam comes down, and £200 is smashed."
}

// Her profit if she could still sell all that's standing, stacked or in her arms, and return every
// prop.
fn prospects(state: Game) -> Int {
  standing = state.house.pieces().map(((_, each)) => each)
  props_on_site = state.props + standing.count(each => each.kind is :prop)
  stacks = state.house.storeys.flat_map(storey => storey.flat_map(room => room.stack))
  goods = standing.filter(each => each.kind is not :prop) + stacks + state.haul + state.cart
  goods.sum(each => each.price) - (game.prop_count - props_on_site) * game.prop_deposit
}

test "in any ruin, a crash names just the sum that the turn has cost her" (seed: Int) {
  menu: List<Action> = [:right, :right, :up, :left, :pry, :set_prop, :put_down, :winch, :gather]
  var current = Game.new(each(ruin(seed), stacked_ruin(seed))), rng = random.new(seed)
  for _ in 0..20 {
    action = menu[rng.below(menu.size)]
    next = current.after(action) catch _ { continue }
    lost = prospects(current) - prospects(next)
    said = narrate(current, action, next)
    if lost != 0 or said.starts_with("CRASH!") {
      expect said.ends_with(", and {pounds(lost)} is smashed.")
    }

    current = next
  }
}

// Whether her pry would add to the load on a piece that she hasn't tapped.
fn loads_the_untapped(state: Game, pried: Game) -> Bool {
  (before, after) = (state.loads(), pried.loads())
  house.all_places().any(place => not state.knows(place) and after.on(place) > before.on(place))
}

fn expect_doubt_told(state: Game) {
  said = describe_forecast(state)
  if not said.starts_with("Prying it would ") { return }
  pried = played(state, "p")
  is_hedged = said.ends_with("marked ? and perhaps untapped ones too.")
    or said.ends_with("pieces that you haven't tapped.")

  // It's hedged whether or not those pieces would creak, so it doesn't give their strengths away.
  expect is_hedged == loads_the_untapped(state, pried)
  expect is_hedged or pried.creaking().all(place => state.knows(place))
}

test "a forecast sounds complete just when she has tapped all that the pry would load" (
  number: u32,
) {
  var state = in_mansion(number)

  // She knows little on her way in, and the whole ground floor on her way back.
  for letter in (">t".repeat(12) + "<".repeat(11)).chars {
    state = played(state, "{letter}") catch :nothing_to_tap { continue }
    expect_doubt_told(state)
  }
}

fn expect_true_advice_on_standing(state: Game) {
  if state.ending is not none { return }
  pried = state.after(:pry) catch _ { none }
  said = describe_forecast(state)
  if pried?.ending != :hurt or played(state, ".").ending == :hurt {
    expect not said.contains("down on you")
  } else if waited_out(state).ending == :hurt {
    expect said == "The collapse will spread here, and prying would bring it down on you now."
  } else {
    expect said == "You can stand here, but prying would bring the collapse down on you."
  }
}

// These lines are rare, so this goes through many mansions and doesn't draw them.
test "what's said of standing still comes true, a step away from each first pry" {
  set_time_limit(120s)
  for number in 0..100 {
    var state = in_mansion(number)
    for _ in 1..house.bay_count {
      state = played(state, ">")
      for letters in ["p<", "p>"] {
        expect_true_advice_on_standing(played(state, letters) catch _ { continue })
      }
    }
  }
}

import random
import ./forecast
import ./house { Bay, ceiling_at, upright_at }
import ./moves { gallery, in_mansion, played, waited_out }
import ./piece { Kind }
import ./sketch { house_of, ruin, stacked, stacked_ruin, storeys_of, weakened }
import ./stepping { can_stand }

fn cottage() -> Game {
  Game.new(house_of([
    " ^^^^  ",
    " G  W  ",
    " ====^^",
    " WShG P",
  ]))
}

test "she walks past uprights, and climbs only by a staircase" {
  expect played(cottage(), ">>>>").spot == Spot { level: 0, bay: 4 }
  expect played(cottage(), ">>^>").spot == Spot { level: 1, bay: 3 }
  expect played(cottage(), ">>^v").spot == Spot { level: 0, bay: 2 }
  expect played(cottage(), ">^") fails :no_stairs
  expect played(cottage(), ">>v") fails :no_stairs
  expect played(cottage(), ">>^>v") fails :no_stairs
}

test "she doesn't step off a floor, onto a roof or out of the grounds" {
  expect played(cottage(), ">>^<<") fails :no_floor
  expect played(cottage(), ">>^>>>") fails :roof
  expect played(cottage(), "<") fails :edge
  expect played(cottage(), ">".repeat(13)) fails :edge
}

test "stairs, a haul and rubble each take longer" {
  expect played(cottage(), ">>").minutes == 2
  expect played(cottage(), ">>^").minutes == 2 + 3
  expect played(cottage(), ">>^<p>v").minutes == 6 + 15 + 2 + 6

  littered = Game.new(cottage().house.after_breaking([upright_at(0, 6)]))
  expect played(littered, ">>>>>>").minutes == 6 + 2
  expect played(littered, ">>>>>><").minutes == 6 + 2 + 1
}

test "she pries the upright first, and then the ceiling" {
  game = played(cottage(), ">>>pp")
  expect game.haul.map(piece => piece.kind) == [:wall, :beam]
  expect game.house.piece(ceiling_at(0, 3)) is none
  expect played(game, "p") fails :nothing_to_pry
}

test "she can carry only so much, and is paid at the cart" {
  laden = played(cottage(), ">p>>p")
  expect laden.haul_weight() == max_haul and laden.takings() == 0
  expect played(laden, ">p") fails :too_heavy

  back = played(laden, "<<<")
  expect back.haul.is_empty() and back.takings() == 200
  expect played(back, "><").takings() == 200
}

test "a piece that alone holds something up is pinned" {
  expect played(cottage(), ">>>>pp") fails :pinned
}

test "a staircase that's taken can't be climbed" {
  expect played(cottage(), ">>p^") fails :no_stairs
}

test "leaving from the cart keeps the takings, and from indoors costs half" {
  sold = played(cottage(), ">p<")
  expect played(sold, "e").ending == :drove_off and played(sold, "e").profit() == 100
  expect played(sold, ">e").ending == :caught_indoors and played(sold, ">e").profit() == 50
  expect played(sold, "e.") fails :day_over
}

test "a bad ending leaves her the odd pound, and the deposits come out of her half" {
  ending = each(Ending.hurt, :caught_indoors)
  day = Game { ..cottage(), cart: [Piece { kind: :beam, strength: 0, price: 35 }], ending }
  expect day.forfeit() == 17 and day.profit() == 18
  expect Game { ..day, props: 2 }.profit() == 18 - 40
}

test "the crew comes at dusk, and a step that's begun before then is finished" {
  late = played(cottage(), ">p" + ".".repeat(583))
  expect late.minutes == 599 and late.ending is none
  expect played(late, ".").ending == :caught_indoors and played(late, ".").profit() == 0
  expect played(late, "<").ending == :drove_off and played(late, "<").profit() == 100
}

test "an overloaded piece creaks for a turn, and then breaks" {
  pried = played(gallery(upright_at(0, 5), 18), ">>>p")
  expect pried.creaking() == [upright_at(0, 5)]

  later = played(pried, "<")
  expect later.house.piece(upright_at(0, 5)) is none and later.house.storeys[0][5].rubble == 5
  expect later.ending is none and later.creaking().is_empty()
}

test "a piece that's relieved in time stops creaking" {
  upstairs = played(gallery(upright_at(0, 5), 17), ">^>>>>")
  expect upstairs.creaking() == [upright_at(0, 5)]
  expect played(upstairs, "<").creaking().is_empty()
  expect played(upstairs, "<").house == upstairs.house
  expect played(upstairs, ">").house.piece(upright_at(0, 5)) is none
}

test "any kind of upright that's relieved in time stays up" {
  building = house_of([" ======", " S G {each("W", "G", "P", "S", "i")}"])
  resting_load = Game.new(building).loads().on(upright_at(0, 5))
  upstairs = played(Game.new(weakened(building, upright_at(0, 5), resting_load + 2)), ">^>>>>")
  expect upstairs.creaking() == [upright_at(0, 5)]
  expect played(upstairs, "<").house == upstairs.house
}

test "each piece in a chain of failures gives its own warning" {
  start = gallery(upright_at(0, 5), 18)
  pried = played(Game.new(weakened(start.house, ceiling_at(0, 2), 19)), ">>>p<")
  expect pried.creaking() == [ceiling_at(0, 2)]
  expect played(pried, "<").house.pieces().size == 2
  expect played(pried, "<").ending is none
}

test "she's hurt by what lands in her room, and loses half" {
  under = played(gallery(ceiling_at(0, 3), 3), ">>>>>p<<<<<>>>")
  expect under.ending is none
  expect played(under, "p").creaking() == [ceiling_at(0, 3)]
  expect played(under, "p.").ending == :hurt and played(under, "p.").profit() == 50
  expect played(under, "p<").ending is none

  // This ceiling wasn't overloaded, but it hung from the one that was.
  expect played(under, "p>").ending == :hurt
}

test "old rubble in her room neither hurts her nor shields her" {
  var storeys = copy gallery(ceiling_at(0, 3), 3).house.storeys
  storeys[0][2].rubble = 5
  storeys[0][3].rubble = 5
  under = played(Game.new(House.of(storeys) else panic("the ground holds rubble")), ">>>p")
  expect played(under, ".").ending == :hurt
  expect played(under, "<").ending is none
}

test "she falls with her floor" {
  fallen = played(gallery(ceiling_at(0, 6), 5), ">^>>>>>.")
  expect fallen.ending == :hurt and fallen.spot == Spot { level: 0, bay: 6 }
}

test "a refused action doesn't use up the warning" {
  pried = played(gallery(upright_at(0, 5), 18), ">>>p")
  expect played(pried, "^") fails :no_stairs
}

test "a tap sounds the upright, and the ceiling and the floor for a bay each way" {
  expect not cottage().knows(upright_at(1, 1))
  tapped = played(cottage(), ">>^<t")
  known = house.all_places().filter(place => tapped.knows(place))
  expect known
    == [ceiling_at(0, 1), ceiling_at(0, 2), upright_at(1, 1), ceiling_at(1, 1), ceiling_at(1, 2)]
  expect tapped.minutes == 6 + 4
  expect played(tapped, "t") fails :nothing_to_tap
}

test "a tap reaches no further to the left than to the right" {
  tapped = played(cottage(), ">>>>t")
  expect house.all_places().filter(place => tapped.knows(place))
    == [ceiling_at(0, 3), upright_at(0, 4), ceiling_at(0, 4), ceiling_at(0, 5)]
}

test "what she has tapped stays known through a pry and a collapse" {
  later = played(gallery(upright_at(0, 5), 18), ">t>>p<")
  expect later.house.piece(upright_at(0, 5)) is none
  expect later.knows(upright_at(0, 1)) and later.knows(ceiling_at(0, 2))
}

test "a prop that's set in the warning turn saves the ceiling, and costs its deposit if it's left" {
  propped = played(gallery(ceiling_at(0, 3), 3), ">>>pb")
  expect propped.ending is none and propped.creaking().is_empty() and propped.props == 2
  expect propped.knows(upright_at(0, 3)) and propped.loads().on(upright_at(0, 3)) == 9
  expect played(propped, "<<<e").profit() == 100 - 40

  // Taking it back starts the creaking again, and leaves her a turn to step clear.
  taken = played(propped, "p")
  expect taken.props == 3 and taken.haul.size == 1 and taken.creaking() == [ceiling_at(0, 3)]
  expect played(taken, "<<<e").profit() == 100
}

test "an overloaded prop gives its own warning, and is lost" {
  building = house_of([" ^^^^^^^", "    W", " =======", " W     W"])
  propped = played(Game.new(building), ">>>>b")
  expect propped.creaking() == [upright_at(0, 4)]
  expect played(propped, "<").house.piece(upright_at(0, 4)) is none
  expect played(propped, "<").props == 2
  expect played(propped, "p").props == 3
}

test "a prop takes 5 minutes each way, and comes back even with a full haul" {
  laden = played(Game.new(house_of([" =====", " WW  W"])), ">p>p")
  expect laden.haul_weight() == max_haul
  expect played(laden, "b").minutes == laden.minutes + 5
  expect played(laden, "bp").minutes == laden.minutes + 10 and played(laden, "bp").props == 3
}

test "a prop takes a load of 55 and no more" {
  // The prop carries itself, the beam over it and the rubble on that beam.
  load = each(55, 56)
  var storeys = storeys_of([" ==", " W"])
  storeys[1][2].rubble = load - 1 - 4
  propped = played(Game.new(House.of(storeys) else panic("the beam holds rubble")), ">>b")
  expect propped.loads().on(upright_at(0, 2)) == load
  expect propped.creaking().is_empty() == (load == 55)
}

test "a prop needs an empty bay and a ceiling, and there are three" {
  hall = Game.new(house_of([" ======", " W"]))
  expect played(hall, "b") fails :no_ceiling
  expect played(hall, ">b") fails :no_room
  expect played(hall, ">>b>b>b>b") fails :no_props
}

test "a prop frees a pinned piece, and is then pinned itself" {
  hall = Game.new(house_of([" ==", " W"]))
  expect played(hall, ">p") fails :pinned
  expect played(hall, ">>b<p").haul.size == 1
  expect played(hall, ">>b<p>p") fails :pinned
}

fn stack_in(state: Game, level: Level, bay: Bay) -> List<Kind> {
  state.house.storeys[level][bay].stack.map(piece => piece.kind)
}

test "she puts down her whole haul in a minute, on a stack of any size, and keeps her props" {
  laden = played(cottage(), ">p>>p")
  light = played(laden, "d")
  expect light.haul.is_empty() and light.props == 3 and light.minutes == laden.minutes + 1
  expect stack_in(light, 0, 3) == [:wall, :wall]
  expect stack_in(played(light, "pd"), 0, 3) == [:wall, :wall, :beam]
  expect played(light, "d") fails :no_haul
}

test "putting down changes no load until she walks away" {
  laden = played(cottage(), ">>^<p")
  expect played(laden, "d").loads() == laden.loads()
  expect played(laden, "d>").loads().on(upright_at(0, 1))
    == played(laden, ">").loads().on(upright_at(0, 1)) + 3
}

test "a stack slows no step, blocks no prop, and neither earns nor costs anything" {
  light = played(cottage(), ">p>>pd")
  expect played(light, "<>").minutes == light.minutes + 2
  expect played(light, "b").house.room(light.spot).upright == prop
  expect played(light, "<<<e").ending == :drove_off and played(light, "<<<e").profit() == 0
}

test "a haul that's put down under a creak is smashed in the same turn" {
  hit = played(gallery(ceiling_at(0, 3), 3), ">>>pd")
  expect hit.ending == :hurt and hit.haul.is_empty() and hit.house.stacked().is_empty()
  expect hit.house.storeys[0][3].rubble == 4 + 3
}

// She's in bay 1 of an empty plot, with a stack of these kinds and prices.
fn at_a_stack(goods: [(Kind, Size)]) -> Game {
  stack = goods.map(((kind, price)) => Piece { kind, strength: 0, price })
  played(Game.new(house_of([]).with_stack(Spot { level: 0, bay: 1 }, stack)), ">")
}

fn hauled(state: Game) -> List<Kind> { state.haul.map(piece => piece.kind) }

test "she gathers the dearest piece that fits, a minute at a time" {
  start = at_a_stack([(:window, 10), (:stairs, 60), (:wall, 70), (:beam, 20)])
  expect hauled(played(start, "g")) == [:wall] and played(start, "g").minutes == start.minutes + 1
  expect hauled(played(start, "gg")) == [:wall, :beam]
  expect stack_in(played(start, "gg"), 0, 1) == [:window, :stairs]
  expect played(start, "ggg") fails :too_heavy
  expect played(start, "gg<").takings() == 90
}

test "she gathers the lighter of two at one price, whichever was put down first" {
  goods: List<(Kind, Size)> = [(:wall, 30), (:beam, 30)]
  expect hauled(played(at_a_stack(each(goods, goods.reversed())), "g")) == [:beam]
}

test "she can gather up to the limit, and two pieces that are alike are still two" {
  laden = played(at_a_stack([(:wall, 30), (:wall, 30)]), "gg")
  expect laden.haul_weight() == max_haul
  expect played(laden, "g") fails :no_stack
}

test "gathering changes no load, and frees the ceiling that the stack had pinned" {
  light = played(Game.new(house_of(["  G", " ==", " S"])), ">^>pd")
  expect played(light, "g").loads() == light.loads()
  expect played(light, "<v>p") fails :pinned
  expect hauled(played(light, "g<v>p")) == [:window, :beam]
}

test "she winches her haul onto the stack below in 4 minutes, and stays put" {
  laden = played(Game.new(stacked(cottage().house, 0, 1, "P")), ">>^<p")
  light = played(laden, "w")
  expect light.spot == laden.spot and light.minutes == laden.minutes + 4
  expect light.haul.is_empty() and light.props == 3 and stack_in(light, 0, 1) == [:pillar, :window]
  expect played(light, "w") fails :no_haul
  expect played(cottage(), ">w") fails :no_haul
  expect played(cottage(), ">pw") fails :nowhere_lower
}

test "a haul that's winched onto a creaking floor is smashed with it, in the same turn" {
  tower = house_of(["   G", " ===", " WS ", " ===", " S  "])
  laden = Game {
    ..Game.new(weakened(tower, ceiling_at(0, 3), 3)),
    spot: Spot { level: 2, bay: 3 },
    haul: [Piece { kind: :wall, strength: 0 }],
  }

  later = played(laden, "w")
  expect later.ending is none and later.house.stacked().is_empty()
  expect later.house.storeys[0][3].rubble == 4 + 5
}

fn stack_rooms(state: Game) -> List<(Int, Int)> {
  spots = house.all_spots().filter(spot => not state.house.room(spot).stack.is_empty())
  spots.map(spot => (Int(spot.level), Int(spot.bay)))
}

test "winching eases a creak that putting down doesn't" {
  warned = in_mansion(291, ">>>^<<p>")
  expect warned.creaking().map(place => warned.house.piece(place)?.kind) == [:stairs]

  winched = played(warned, "w")
  expect winched.creaking().is_empty() and winched.house.pieces() == warned.house.pieces()
  expect stack_rooms(winched) == [(0, 2)]
  expect played(winched, ">v<g<<").house.pieces() == warned.house.pieces()

  put_down = played(warned, "d")
  expect put_down.house.piece(warned.creaking()[0]) is none and put_down.ending is none
  expect stack_rooms(put_down) == [(1, 2)] and put_down.house.stacked() == warned.haul
}

test "a winched haul goes on past a room that has lost its floor" {
  state = in_mansion(35, ">>pd>^>>>^<<<<pw")
  expect state.spot == Spot { level: 2, bay: 2 } and state.minutes == 51
  expect not state.house.has_floor(Spot { level: 1, bay: 2 }) and state.creaking().is_empty()
  expect stack_rooms(state) == [(0, 2)]
  expect state.house.stacked().map(piece => (piece.kind, piece.price)) == [(:beam, 25), (:wall, 30)]
}

test "winching can start a creak, which gives the usual warning" {
  laden = in_mansion(129, ">>>>^>>>^<<<<p")
  winched = played(laden, "w")
  expect laden.creaking().is_empty() and winched.house.pieces() == laden.house.pieces()
  expect stack_rooms(winched) == [(1, 3)] and winched.creaking() == [upright_at(0, 4)]

  later = played(winched, ".")
  gone = winched.house.pieces().filter(((place, _)) => later.house.piece(place) is none)
  expect gone.map(((_, piece)) => (piece.kind, piece.price)) == [(:stairs, 195)]
  expect stack_rooms(later) == [(1, 3)] and later.house.stacked() == laden.haul
}

test "a stack outlasts one crash, and is rubble after the one that hits its room" {
  spared = in_mansion(8, ">pd")
  expect stack_rooms(spared) == [(0, 1)]
    and spared.house.stacked().map(piece => piece.price) == [70]

  hit = played(spared, "<")
  expect stack_rooms(hit).is_empty() and hit.house.storeys[0][1].rubble == 13
}

// Prying and walking inward come up more often, so that a short day still does some damage.
fn busy_day(choices: [u8]) -> List<Action> {
  menu: List<Action> = [
    :right,
    :right,
    :right,
    :pry,
    :pry,
    :up,
    :up,
    :left,
    :left,
    :down,
    :set_prop,
    :wait,
  ]
  choices.map(choice => menu[choice % menu.size])
}

test "in any ruin, nothing falls unheralded and no prop or haul appears" (seed: Int) {
  var current = Game.new(ruin(seed)), rng = random.new(seed)
  for action in busy_day(rng.bytes(60)) {
    next = current.after(action) catch _ { continue }
    gone = current.house.pieces().count(((place, _)) => next.house.piece(place) is none)
    if current.creaking().is_empty() {
      expect gone == if action is :pry { 1 } else { 0 }
      expect next.ending != :hurt
    }

    expect next.haul_weight() <= max_haul
    expect props_on_site(next) <= props_on_site(current)
    current = next
  }
}

fn props_on_site(game: Game) -> Int {
  game.props + game.house.pieces().count(((_, piece)) => piece.kind is :prop)
}

// A slow model of the faint dust, which is here because no other module can put her in any room.
// It plays out a whole collapse for each room, first thing in the morning so that dusk can't come.
fn faint_dust_by_playing(state: Game) -> List<Spot> {
  dusty = forecast.dust_spots(state)
  house.all_spots().filter(spot => {
    if not can_stand(state.house, spot) or dusty.has(spot) { return false }
    there = Game { ..state, spot, minutes: 0 }.after_collapse(state.creaking())
    not state.creaking().is_empty()
      and (waited_out(there) catch _ { panic("she can always wait") }).ending == :hurt
  })
}

type Props = Int where 0 <= it <= prop_count

test "in any ruin, faint dust falls where she'd be hurt, with any haul and at any time" (
  seed: Int,
  spot: Spot,
  props: Props,
  is_hauling: Bool,
  is_late: Bool,
) {
  building = each(ruin(seed), stacked_ruin(seed))
  state = Game {
    house: building,
    spot: building.landing(spot),
    haul: if is_hauling { [Piece { kind: :pillar, strength: 0 }] } else { [] },
    props,
    minutes: if is_late { day_minutes - 1 } else { 0 },
  }

  expect forecast.faint_dust_spots(state) == faint_dust_by_playing(state)
}

// A slow model of where her pieces are, from the rules for each key.
type Ledger { haul: List<Piece>, cart: List<Piece>, stacks: Map<Spot, List<Piece>> }

fn ledger_of(state: Game) -> Ledger {
  stacks = Map.of(house.all_spots(), spot => (spot, copy state.house.room(spot).stack))
  Ledger { haul: state.haul, cart: state.cart, stacks }
}

fn Ledger.record_move(edit self, before: Game, action: Action, after: Game) {
  var spot = before.spot
  match action {
    :pry => if before.house.piece(before.target()) is some(piece) and piece.kind is not :prop {
      @haul.push(piece)
    }
    :put_down => @stacks.get_or_insert(spot, []).append(replace(edit @haul, []))
    :winch => {
      spot.level -= 1
      while not before.house.has_floor(spot) { spot.level -= 1 }
      @stacks.get_or_insert(spot, []).append(replace(edit @haul, []))
    }
    :gather => {
      edit stack = @stacks.get_or_insert(spot, [])
      fitting = stack.filter(piece => before.haul_weight() + piece.kind.weight <= 10)
      @haul.push(fitting.sorted_by(piece => (-piece.price, piece.kind.weight))[0])
      stack.remove(stack.find(@haul[@haul.size - 1]) else panic("it came from that stack"))
    }
    :left | :right | :up | :down => if before.after_move(action).spot == yard {
      @cart.append(replace(edit @haul, []))
    }
    :tap | :set_prop | :wait | :leave => {}
  }

  // Each piece that falls clears its own room, and those below it down to a floor that's left.
  for (place, _) in before.after_move(action).house.pieces() {
    if after.house.piece(place) is not none { continue }
    var hit = copy place.spot
    if place.part is :ceiling and hit.level + 1 < house.level_count {
      @stacks[Spot { ..hit, level: hit.level + 1 }] = []
    }

    while not after.house.has_floor(hit) { hit.level -= 1 }
    @stacks[hit] = []
  }
}

// Tries every key at each turn of a day that's spent among stacks.
fn expect_stacks_to_be_safe(start: Game, seed: Int) {
  menu: List<Action> = [:left, :right, :up, :down, :pry, :pry, :put_down, :winch, :gather, :gather]
  var current = start, rng = random.new(seed)
  for _ in 0..15 {
    dusty = forecast.dust_spots(current)
    for action in Action.all {
      next = current.after(action) catch _ { continue }
      var expected = ledger_of(current)
      expected.record_move(current, action, next)
      expect ledger_of(next) == expected
      expect weight_on_site(next) == weight_on_site(current)

      moved = current.after_move(action)
      if current.creaking().is_empty() { expect next.house == moved.house }
      if next.ending == :hurt { expect dusty.has(moved.spot) }
    }

    current = current.after(menu[rng.below(menu.size)]) catch _ { continue }
  }
}

fn weight_on_site(state: Game) -> Int {
  state.loads().storeys[0].floors.sum() + state.cart.sum(piece => piece.kind.weight)
}

test "in any ruin, each piece goes where the model says, with a warning and no lost weight" (
  seed: Int,
  spot: Spot,
) {
  building = stacked_ruin(seed)
  haul: List<Piece> = [Piece { kind: :wall, strength: 0, price: 50 }]
  expect_stacks_to_be_safe(Game { house: building, spot: building.landing(spot), haul }, seed)
}

test "in any mansion, each piece goes where the model says, with a warning and no lost weight" (
  number: u32,
  spot: Spot,
) {
  building = in_mansion(number).house
  expect_stacks_to_be_safe(Game { house: building, spot: building.landing(spot) }, number)
}

// A slow model of where she can walk, which tries every arrow from each room that it has come to.
fn rooms_in_reach(start: Game) -> Set<Spot> {
  var rooms = Set.of([start.spot])
  loop {
    before = rooms.size
    for spot in rooms.keys() {
      for arrow in [Action.left, :right, :up, :down] {
        rooms.add((Game { ..start, spot }.after_move(arrow) catch _ { continue }).spot)
      }
    }

    if rooms.size == before { return rooms }
  }
}

// The same house once all that's creaking has come down.
fn settled(building: House) -> House { waited_out(Game.new(building)).house }

// A mansion that has lost any one of its pieces, and all that came down after it.
fn holed_mansion(number: Int) -> House {
  whole = in_mansion(number).house
  (place, _) = whole.pieces()[number.floor_mod(whole.pieces().size)]
  settled(whole.after_breaking([place]))
}

test "in any ruin, a winch is refused just when it would put her haul out of reach with no creak" (
  seed: Int,
) {
  building = each(ruin(seed), settled(ruin(seed)), holed_mansion(seed))
  for spot in house.all_spots() {
    if spot.level == 0 or not can_stand(building, spot) { continue }
    laden = Game { house: building, spot, haul: [Piece { kind: :window, strength: 0 }] }
    below = building.landing(Spot { ..spot, level: spot.level - 1 })
    if laden.creaking().is_empty() and not rooms_in_reach(laden).has(below) {
      expect laden.after(:winch) fails :out_of_reach
    } else {
      expect laden.after_move(:winch).house.room(below).stack == laden.haul
    }

    expect Game { ..laden, haul: [] }.after(:winch) fails :no_haul
  }
}

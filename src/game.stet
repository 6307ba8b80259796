// One day's salvage. Each action is one turn, however many minutes it takes.
import ./action { Action, Refusal }
import ./house { House, Level, Part, Place, Spot, bay_count, ceiling_at, upright_at }
import ./loads { Loads, Visitor }
import ./piece { Piece }
import ./route { Route }
import ./stepping { leads_to }

pub const day_minutes = 600

// The cart stands in the yard, just outside the door.
pub const yard = Spot { level: 0, bay: 0 }
pub const max_haul = 10
const own_weight = 2

// The props are hired, and one that doesn't come back loses its deposit.
pub const prop_count = 3
pub const prop_deposit = 40
pub const prop = Piece { kind: :prop, strength: 55 }

pub const heaviest_salvager = own_weight + max_haul + prop_count * prop.kind.weight

pub type Ending = drove_off | caught_indoors | hurt

pub type Game {
  pub readonly house: House,
  pub readonly spot: Spot = yard,
  // What she's carrying, and what she has brought out.
  pub readonly haul: List<Piece> = [],
  pub readonly cart: List<Piece> = [],
  pub readonly props: Size = prop_count,
  tapped: Set<Place> = Set(),
  pub readonly minutes: Size = 0,
  pub readonly ending: Ending? = none,
}
  claim @house.has_floor(@spot)
  claim @haul.sum(piece => piece.kind.weight) <= max_haul

pub fn Game.new(building: House) -> Game { Game { house: building } }

// From the first turn until the day is over. Each turn takes time, unless it ends the day.
pub fn Game.is_under_way(self) -> Bool { @minutes > 0 and @ending is none }

pub fn Game.haul_weight(self) -> Int { @haul.sum(piece => piece.kind.weight) }

pub spec fn Game.salvager_weight(self) -> Int {
  own_weight + @haul.sum(piece => piece.kind.weight) + @props * prop.kind.weight
}

// The weight of the house, its rubble and stacks, the salvager and all that's on the cart.
pub spec fn Game.total_weight(self) -> Int {
  @house.weight() + @salvager_weight() + @cart.sum(piece => piece.kind.weight)
}

// How many pieces just like this one are in her haul, in the stacks or on the cart.
pub spec fn Game.count_salvaged(self, piece: Piece) -> Int {
  @haul.count_of(piece) + @house.count_stacked(piece) + @cart.count_of(piece)
}

// The salvager as the house feels her, with her haul and her props.
pub fn Game.visitor(self) -> Visitor {
  claim result.spot == @spot and result.weight == @salvager_weight()

  Visitor { spot: @spot, weight: own_weight + @haul_weight() + @props * prop.kind.weight }
}

pub fn Game.loads(self) -> Loads {
  // The ground carries the house, its rubble and stacks, and her with her haul and her props.
  claim result.storeys[0].floors.sum() == @house.weight() + @salvager_weight()

  // All of her weight is on the floor of her own room, and is shared out from there.
  claim every place: Place {
    result.on(place) == loads.load_on(@house, @spot, @salvager_weight(), place)
  }

  Loads.of(@house, @visitor())
}

// Whether a piece is overloaded, in the words that the claims use.
pub spec fn Game.creaks(self, place: Place) -> Bool {
  loads.is_overloaded(@house, @spot, @salvager_weight(), place)
}

// The overloaded pieces, which are the ones that the screen warns of.
pub fn Game.creaking(self) -> List<Place> {
  claim every place: Place { result.has(place) == @creaks(place) }
  claim result == loads.strained(@house, @spot, @salvager_weight())

  loads.overloaded(@house, @visitor())
}

pub fn Game.takings(self) -> Int { @cart.sum(piece => piece.price) }

// A day that ends badly costs half of the takings. She keeps the odd pound.
pub fn Game.forfeit(self) -> Int {
  if @ending is none or @ending == :drove_off { 0 } else { @takings() / 2 }
}

pub fn Game.lost_deposits(self) -> Int { (prop_count - @props) * prop_deposit }

pub fn Game.profit(self) -> Int {
  spec earned = @cart.sum(piece => piece.price)
  spec kept = result + (prop_count - @props) * prop_deposit

  // Only the cart pays, and a bad ending leaves her half of it, rounded up.
  claim if @ending is some(:hurt | :caught_indoors) {
    earned <= 2 * kept <= earned + 1
  } else {
    kept == earned
  }

  @takings() - @forfeit() - @lost_deposits()
}

// Whether she can tell a piece's load and strength. Once she can, she follows them as they change.
pub fn Game.knows(self, place: Place) -> Bool {
  @house.piece(place) is some(piece) and (piece.kind is :prop or @tapped.has(place))
}

// The piece that she would pry: the upright beside her, or else the ceiling.
pub fn Game.target(self) -> Place {
  part: Part = if @house.room(@spot).upright is none { :ceiling } else { :upright }
  Place { spot: @spot, part }
}

// The way back to the cart, or none if she's cut off.
pub fn Game.way_out(self) -> Route? { route.routes(@house, @spot, not @haul.is_empty()).get(yard) }

const tap_minutes = 4
pub const pry_minutes = 15
const prop_minutes = 5
const put_down_minutes = 1
const winch_minutes = 4
const gather_minutes = 1
const wait_minutes = 1

fn Game.walk(edit self, action: Action) {
  to = stepping.step(@house, @spot, action)
  @minutes += stepping.step_minutes(@house, @spot, to, not @haul.is_empty())
  @spot = to
  if to == yard { @cart.append(replace(edit @haul, [])) }
}

// A tap sounds the upright beside her, and the ceiling and the floor for a bay each way.
fn Game.tap(edit self) {
  Spot { level, bay } = @spot
  var sounded: List<Place> = [upright_at(level, bay)]
  for near in max(bay - 1, 0)..min(bay + 2, bay_count) {
    sounded.push(ceiling_at(level, near))
    if level > 0 { sounded.push(ceiling_at(level - 1, near)) }
  }

  sounded.retain(place => @house.piece(place) is not none and not @knows(place))
  if sounded.is_empty() { fail Refusal.nothing_to_tap }
  @tapped.extend(sounded)
  @minutes += tap_minutes
}

fn Game.pry(edit self) {
  place = @target()
  piece = @house.piece(place) else fail Refusal.nothing_to_pry
  is_prop = piece.kind is :prop
  if not is_prop and @haul_weight() + piece.kind.weight > max_haul { fail Refusal.too_heavy }
  @house = @house.with_piece(place, none) else fail Refusal.pinned
  if is_prop {
    @props += 1
    @minutes += prop_minutes
  } else {
    @haul.push(piece)
    @minutes += pry_minutes
  }
}

fn Game.set_prop(edit self) {
  room = @house.room(@spot)
  if @props == 0 { fail Refusal.no_props }
  if room.upright is not none { fail Refusal.no_room }
  if room.ceiling is none { fail Refusal.no_ceiling }
  @house = @house.with_piece(upright_at(@spot.level, @spot.bay), prop)
    else panic("she's standing on the floor that the prop needs")
  @props -= 1
  @minutes += prop_minutes
}

// Moves her whole haul onto the stack in a room.
fn Game.stack_haul(edit self, spot: Spot) {
  proved require @house.has_floor(spot)

  @house = @house.with_stack(spot, @house.room(spot).stack + replace(edit @haul, []))
}

fn Game.put_down(edit self) {
  if @haul.is_empty() { fail Refusal.no_haul }
  @stack_haul(@spot)
  @minutes += put_down_minutes
}

// The rope goes through her own floor, and on down to the first one that's left.
fn Game.winch(edit self) {
  if @haul.is_empty() { fail Refusal.no_haul }
  level = Level.of(@spot.level - 1) else fail Refusal.nowhere_lower
  below = @house.landing(Spot { ..@spot, level })

  // During a creak, shedding the weight may be worth the haul.
  if @creaking().is_empty() and not route.can_walk(@house, @spot, below) {
    fail Refusal.out_of_reach
  }

  @stack_haul(below)
  @minutes += winch_minutes
}

// She takes the dearest piece that she can carry, and the lighter of two at one price.
fn Game.gather(edit self) {
  var stack = copy @house.room(@spot).stack
  spare = max_haul - @haul_weight()
  at = stack.find_max_by(piece => (piece.kind.weight <= spare, piece.price, -piece.kind.weight))
    else fail Refusal.no_stack
  if stack[at].kind.weight > spare { fail Refusal.too_heavy }
  @haul.push(stack.remove(at))
  @house = @house.with_stack(@spot, stack)
  @minutes += gather_minutes
}

fn Game.end_day(edit self) {
  @ending = if @spot == yard { :drove_off } else { :caught_indoors }
}

// Whether every piece that stands now is still in `later`, apart from one that `action` pries.
pub spec fn Game.leaves_standing(self, action: Action, later: House) -> Bool {
  every place: Place {
    @house.piece(place) is none
      or (action is :pry and place == @target())
      or later.piece(place) == @house.piece(place)
  }
}

// Whether this action would add to the stack in this room, or take from it.
pub spec fn Game.handles_stack(self, action: Action, spot: Spot) -> Bool {
  match action {
    :put_down | :gather => spot == @spot
    :winch => spot.bay == @spot.bay
      and spot.level < @spot.level
      and @house.has_floor(spot)
      and every level in spot.level + 1..@spot.level {
        not @house.has_floor(Spot { ..spot, level })
      }
    else => false
  }
}

pub spec fn Game.can_carry(self, piece: Piece) -> Bool {
  @haul.sum(carried => carried.kind.weight) + piece.kind.weight <= max_haul
}

// Whether she can carry this piece, and none in her stack that's dearer, or as dear and lighter.
pub spec fn Game.prefers(self, piece: Piece) -> Bool {
  @can_carry(piece) and every other in @house.room(@spot).stack {
    if @can_carry(other) {
      other.price < piece.price
        or (other.price == piece.price and piece.kind.weight <= other.kind.weight)
    }
  }
}

// The game after her part of a turn, and before the house has answered it.
pub fn Game.after_move(self, action: Action) -> Game {
  claim if succeeds { result.ending != :hurt }
  claim if succeeds { @leaves_standing(action, result.house) }
  claim if succeeds and action is :pry { result.house.piece(@target()) is none }
  claim if succeeds { result.total_weight() == @total_weight() }

  // She adds nothing to the house but one of her props, and moves no rubble.
  claim if succeeds {
    every place: Place {
      if @house.piece(place) is none and result.house.piece(place) is some(added) {
        action is :set_prop and place == (Place { spot: @spot, part: :upright }) and added == prop
      }
    }
  }

  claim if succeeds {
    every spot: Spot { result.house.room(spot).rubble == @house.room(spot).rubble }
  }

  // No move loses a piece that she has salvaged, and only a pry adds one.
  claim if succeeds {
    every piece: Piece {
      is_pried = action is :pry and @house.piece(@target()) == piece and piece.kind is not :prop
      result.count_salvaged(piece) == @count_salvaged(piece) + if is_pried { 1 } else { 0 }
    }
  }

  // She leaves every stack as it is, but for the one that she handles.
  claim if succeeds {
    every spot: Spot {
      @handles_stack(action, spot) or result.house.room(spot).stack == @house.room(spot).stack
    }
  }

  // Her whole haul joins that stack, and her props stay with her.
  claim if succeeds and action is :put_down | :winch {
    result.haul.size == 0 and result.cart == @cart and result.props == @props and every spot: Spot {
      if @handles_stack(action, spot) {
        result.house.room(spot).stack == @house.room(spot).stack + @haul
      }
    }
  }

  claim if @ending is none and action is :put_down { succeeds == (@haul.size > 0) }

  // Unless something is creaking, she can winch only to a room that she could walk to.
  claim if @ending is none and action is :winch {
    succeeds
      == (@haul.size > 0 and @spot.level > 0 and every spot: Spot {
        if @handles_stack(action, spot) and every place: Place { not @creaks(place) } {
          route.can_walk(@house, @spot, spot)
        }
      })
  }

  // Gathering moves one piece from her stack to her haul, and is refused only if none fits.
  claim if succeeds and action is :gather {
    result.cart == @cart and result.props == @props and any at, piece in @house.room(@spot).stack {
      @prefers(piece)
        and result.haul == @haul + [piece]
        and result.house.room(@spot).stack == @house.room(@spot).stack.without(at)
    }
  }

  claim if @ending is none and action is :gather {
    succeeds == any piece in @house.room(@spot).stack { @can_carry(piece) }
  }

  // Neither putting down nor gathering changes any load.
  claim every place: Place {
    if succeeds and action is :put_down | :gather {
      loads.load_on(result.house, result.spot, result.salvager_weight(), place)
        == loads.load_on(@house, @spot, @salvager_weight(), place)
    }
  } by {
    loads.at_her_feet(
      @house,
      result.house,
      @spot,
      @salvager_weight(),
      result.salvager_weight(),
      place,
    )
  }

  // She can always take a step that's there to take, and nothing else moves her.
  claim every to: Spot {
    if @ending is none and leads_to(@house, @spot, action, to) { succeeds and result.spot == to }
  }

  claim if succeeds {
    result.spot == @spot or leads_to(@house, @spot, action, result.spot)
  }

  // A step or a wait leaves the house alone, and she carries the same unless she comes to the cart.
  claim if succeeds and action is :left | :right | :up | :down | :wait {
    result.house == @house
      and result.props == @props
      and (result.haul == @haul or (action is not :wait and result.spot == yard))
  }

  // She can always prop a ceiling over an empty bay, for as long as she has props.
  claim if @ending is none and action is :set_prop {
    succeeds
      == (@props > 0
        and @house.room(@spot).upright is none
        and @house.room(@spot).ceiling is not none)
  }

  // A pry is refused only if she couldn't carry the piece, or it would leave something in the air.
  claim if @ending is none and action is :pry and @house.piece(@target()) is some(piece) {
    succeeds
      == ((piece.kind is :prop or @haul_weight() + piece.kind.weight <= max_haul)
        and @house.with_piece(@target(), none) is not none)
  }

  claim if @ending is none and action is :wait | :leave { succeeds }

  if @ending is not none { fail Refusal.day_over }
  var next = copy self
  match action {
    :left | :right | :up | :down => next.walk(action)
    :tap => next.tap()
    :pry => next.pry()
    :set_prop => next.set_prop()
    :put_down => next.put_down()
    :winch => next.winch()
    :gather => next.gather()
    :wait => next.minutes += wait_minutes
    :leave => next.end_day()
  }

  next
}

// Whether a collapse took this room's floor away, or landed anything on it.
pub fn is_struck(before: House, after: House, spot: Spot) -> Bool {
  not after.has_floor(spot) or after.room(spot).rubble > before.room(spot).rubble
}

// The same in the words that the claims use, which speak of pieces and not of heaps.
pub spec fn is_hit(before: House, after: House, spot: Spot) -> Bool {
  not after.has_floor(spot) or house.is_under_a_fall(before, after, spot)
}

// Whether `ruined` is what's left once the pieces that are both strained and warned have broken.
pub spec fn is_left(ruined: House, building: House, strained: [Place], warned: [Place]) -> Bool {
  broken = strained.filter(place => warned.has(place))
  broken.size <= 1 << 48
    and building.after_breaking(broken) returns _
    and building.after_breaking(broken) == ruined
}

// The house's part of a turn: those of the `warned` pieces that are still overloaded break.
pub fn give_way(building: House, visitor: Visitor, warned: [Place]) -> House {
  proved require building.has_floor(visitor.spot)
  claim every place in warned {
    not loads.is_overloaded(building, visitor.spot, visitor.weight, place)
      or result.piece(place) is none
  }

  claim if every place in warned {
    not loads.is_overloaded(building, visitor.spot, visitor.weight, place)
  } {
    result == building
  }

  claim is_left(result, building, loads.strained(building, visitor.spot, visitor.weight), warned)

  building.after_breaking(loads.overloaded(building, visitor).filter(place => warned.has(place)))
}

// The game once the house has given way, which may hurt her.
fn Game.after_collapse(self, warned: [Place]) -> Game {
  claim if every place in warned { not @creaks(place) } {
    result.house == @house and result.ending == @ending
  }

  claim every place: Place {
    if not (warned.has(place) and @creaks(place)) and result.house.could_hold(place) {
      result.house.piece(place) == @house.piece(place)
    }
  }

  claim every place in warned { not @creaks(place) or result.house.piece(place) is none }
  claim every place: Place {
    @house.piece(place) is not none or result.house.piece(place) is none
  }

  claim result.ending == if is_hit(@house, result.house, @spot) { :hurt } else { @ending }
  claim is_left(result.house, @house, loads.strained(@house, @spot, @salvager_weight()), warned)
  claim is_struck(@house, result.house, @spot) == is_hit(@house, result.house, @spot)
  claim every spot: Spot {
    result.house.room(spot).stack
      == if is_hit(@house, result.house, spot) { [] } else { @house.room(spot).stack }
  }

  claim result.cart == @cart and result.haul == @haul and result.props == @props
  claim result.total_weight() == @total_weight()
  claim @spot != yard or result.spot == yard
  claim result.ending == :hurt or result.spot == @spot

  ruined = give_way(@house, @visitor(), warned)

  // A smashed stack only adds to a heap that a piece has landed on.
  prove is_struck(@house, ruined, @spot) == is_hit(@house, ruined, @spot) by {
    house.every_fall_has_weight(@house, ruined, @spot.level, @spot.bay)
  }

  prove every spot: Spot {
    ruined.room(spot).stack
      == if is_hit(@house, ruined, spot) { [] } else { @house.room(spot).stack }
  } by {
    house.every_fall_has_weight(@house, ruined, spot.level, spot.bay)
  }

  Game {
    ..self,
    house: ruined,
    spot: ruined.landing(@spot),
    ending: if is_struck(@house, ruined, @spot) { :hurt } else { @ending },
  }
}

// Whether `next` is how the house answers a move that leaves it alone, and her at `spot`.
pub spec fn Game.is_answered(self, spot: Spot, weight: Int, next: Game) -> Bool {
  is_left(
    next.house,
    @house,
    loads.strained(@house, spot, weight),
    loads.strained(@house, @spot, @salvager_weight()),
  )
    and (next.ending == :hurt) == is_struck(@house, next.house, spot)
    and (next.ending == :hurt or (next.spot == spot and next.salvager_weight() == weight))
}

// The game after one turn: she moves, and then whatever was creaking and is still overloaded
// breaks.
//
// It can't reach a random number, the clock or anything else outside, so there's no luck in it.
pub fn Game.after(self, action: Action) -> Game uses nothing {
  // Until the day ends she can always wait, so the claims below don't hold merely by refusal.
  claim if @ending is none and action is :wait { succeeds }

  // Nor is any other move refused because of what would follow it.
  claim if @after_move(action) returns _ { succeeds }

  // A piece that wasn't creaking doesn't break. It falls only if it has nothing left to rest on.
  claim if succeeds {
    every place: Place {
      if not @creaks(place) and result.house.could_hold(place) {
        result.house.piece(place) == @after_move(action).house.piece(place)
      }
    }
  }

  // Nor does one that she eased in time.
  claim if succeeds {
    every place: Place {
      if not @after_move(action).creaks(place) and result.house.could_hold(place) {
        result.house.piece(place) == @after_move(action).house.piece(place)
      }
    }
  }

  // If she eased them all, nothing falls and she isn't hurt.
  claim if succeeds
      and every place: Place { not (@creaks(place) and @after_move(action).creaks(place)) } {
    result.house == @after_move(action).house and result.ending != :hurt
  }

  // A creak is no bluff.
  claim if succeeds {
    every place: Place {
      if @creaks(place) and @after_move(action).creaks(place) { result.house.piece(place) is none }
    }
  }

  // With no creak to warn her, she isn't hurt, and no piece goes but the one that she pries.
  claim if succeeds and every place: Place { not @creaks(place) } {
    result.ending != :hurt and @leaves_standing(action, result.house)
  }

  // She's hurt if her floor goes or a piece comes down in her room, and not otherwise.
  claim if succeeds {
    (result.ending == :hurt)
      == is_hit(@after_move(action).house, result.house, @after_move(action).spot)
  }

  // If she isn't, the collapse leaves her where her move did.
  claim if succeeds and result.ending != :hurt { result.spot == @after_move(action).spot }

  // After a step or a wait, what falls depends only on the house, what creaked, and her room and
  // weight. That's how the faint dust can foresee it.
  claim if succeeds and action is :wait { @is_answered(@spot, @salvager_weight(), result) }
  claim if succeeds and action is :left | :right | :up | :down {
    @is_answered(@after_move(action).spot, @after_move(action).salvager_weight(), result)
  }

  // No weight is lost or made up, whether it's pried, carried, set down or smashed.
  claim if succeeds { result.total_weight() == @total_weight() }

  // A piece is hers only once she has pried it, and then it's no longer in the house.
  claim if succeeds {
    if action is :pry {
      @house.piece(@target()) is some(piece)
        and result.cart + result.haul
          == @cart + @haul + if piece.kind is :prop { [] } else { [piece] }
        and result.house.piece(@target()) is none
    } else {
      action is :put_down | :winch | :gather or result.cart + result.haul == @cart + @haul
    }
  }

  // Otherwise a piece only passes between her haul and a stack, as `after_move` says.
  claim if succeeds {
    result.haul == @after_move(action).haul and result.cart == @after_move(action).cart
  }

  // A stack is smashed whole if the collapse hits its room, and is otherwise as her move left it.
  claim if succeeds {
    every spot: Spot {
      result.house.room(spot).stack
        == if is_hit(@after_move(action).house, result.house, spot) {
          []
        } else {
          @after_move(action).house.room(spot).stack
        }
    }
  }

  // It's paid for only when she brings it to the cart.
  claim if succeeds { result.spot == yard or result.cart == @cart }

  // And then all that she brought is paid for, and stays on the cart.
  claim if succeeds { @cart.is_prefix_of(result.cart) }
  claim if succeeds and @spot != yard and @after_move(action).spot == yard {
    result.cart == @cart + @haul
  }

  // Each turn takes time unless she leaves, and there are none once the day is over.
  claim if succeeds {
    @ending is none and (action is :leave or result.minutes > @minutes)
  }

  // Unless she's hurt, the day ends just when she leaves or dusk comes, and well only at the cart.
  claim if succeeds and result.ending != :hurt {
    if action is :leave or result.minutes >= day_minutes {
      result.ending == if result.spot == yard { :drove_off } else { :caught_indoors }
    } else {
      result.ending is none
    }
  }

  warned = @creaking()
  moved = @after_move(action)

  // If she eased every creak, none of the warned pieces is left to break.
  prove if every place: Place { not (@creaks(place) and moved.creaks(place)) } {
    every place in warned { not moved.creaks(place) }
  }

  var next = moved.after_collapse(warned)
  if next.ending is none and next.minutes >= day_minutes { next.end_day() }
  next
}

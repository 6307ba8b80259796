// One day's salvage. Each action is one turn, however many minutes it takes.
import ./action { Action, Refusal }
import ./house { House, Level, Part, Place, Spot, bay_count, ceiling_at, upright_at }
import ./loads { Loads, Visitor }
import ./piece { Piece, price_of }
import ./route { Route }
import ./stepping { leads_to }

part work, stacks, answer, money

pub const day_minutes = 600

// The cart stands in the yard, just outside the door.
pub const yard = Spot { level: 0, bay: 0 }
pub const max_haul = 10
const own_weight = 2

// The props are hired, and one that doesn't come back loses its deposit.
pub const prop_count = 3
pub const prop_deposit = 40
pub const prop = Piece { kind: :prop, strength: 55 }

pub const heaviest_salvager = own_weight + max_haul + prop_count * prop.kind.weight

pub type Ending = drove_off | caught_indoors | hurt

pub type Game {
  pub readonly house: House,
  pub readonly spot: Spot = yard,
  // What she's carrying, and what she has brought out.
  pub readonly haul: List<Piece> = [],
  pub readonly cart: List<Piece> = [],
  pub readonly props: Size = prop_count,
  tapped: Set<Place> = Set(),
  pub readonly minutes: Size = 0,
  pub readonly ending: Ending? = none,
}
  claim @house.has_floor(@spot)
  claim @haul.sum(piece => piece.kind.weight) <= max_haul

pub fn Game.new(building: House) -> Game { Game { house: building } }

// From the first turn until the day is over. Each turn takes time, unless it ends the day.
pub fn Game.is_under_way(self) -> Bool { @minutes > 0 and @ending is none }

pub fn Game.haul_weight(self) -> Int { @haul.sum(piece => piece.kind.weight) }

fn Game.has_room_for(self, piece: Piece) -> Bool { @haul_weight() + piece.kind.weight <= max_haul }

pub spec fn Game.salvager_weight(self) -> Int {
  own_weight + @haul.sum(piece => piece.kind.weight) + @props * prop.kind.weight
}

// The salvager as the house feels her, with her haul and her props.
pub fn Game.visitor(self) -> Visitor {
  claim result.spot == @spot and result.weight == @salvager_weight()

  Visitor { spot: @spot, weight: own_weight + @haul_weight() + @props * prop.kind.weight }
}

pub fn Game.loads(self) -> Loads {
  // The ground carries the house, its rubble and stacks, and her with her haul and her props.
  claim result.storeys[0].floors.sum() == @house.weight() + @salvager_weight()

  // All of her weight is on the floor of her own room, and is shared out from there.
  claim every place: Place {
    result.on(place) == loads.load_on(@house, @spot, @salvager_weight(), place)
  }

  Loads.of(@house, @visitor())
}

// Whether a piece is overloaded, in the words that the claims use.
pub spec fn Game.creaks(self, place: Place) -> Bool {
  loads.is_overloaded(@house, @spot, @salvager_weight(), place)
}

// The overloaded pieces, which are the ones that the screen warns of.
pub fn Game.creaking(self) -> List<Place> {
  claim every place: Place { result.has(place) == @creaks(place) }
  claim result == loads.strained(@house, @spot, @salvager_weight())

  loads.overloaded(@house, @visitor())
}

// Whether she can tell a piece's load and strength. Once she can, she follows them as they change.
pub fn Game.knows(self, place: Place) -> Bool {
  @house.piece(place) is some(piece) and (piece.kind is :prop or @tapped.has(place))
}

// The piece that she would pry: the upright beside her, or else the ceiling.
pub fn Game.target(self) -> Place {
  part: Part = if @house.room(@spot).upright is none { :ceiling } else { :upright }
  Place { spot: @spot, part }
}

// The way back to the cart, or none if she's cut off.
pub fn Game.way_out(self) -> Route? { route.routes(@house, @spot, not @haul.is_empty()).get(yard) }

// The game after her part of a turn, and before the house has answered it. The claims here say when
// a move is allowed. Those on what it does are beside its code, in work.stet and stacks.stet.
pub fn Game.after_move(self, action: Action) -> Game {
  claim if @ending is none and action is :wait | :leave { succeeds }
  claim if @ending is none and action is :pry { succeeds == @can_pry() }
  claim if @ending is none and action is :set_prop { succeeds == @can_set_prop() }
  claim if @ending is none and action is :put_down { succeeds == (@haul.size > 0) }
  claim if @ending is none and action is :winch { succeeds == @can_winch() }
  claim if @ending is none and action is :gather { succeeds == @can_gather() }
  claim every to: Spot {
    if @ending is none and leads_to(@house, @spot, action, to) { succeeds and result.spot == to }
  }

  if @ending is not none { fail Refusal.day_over }
  var next = copy self
  match action {
    :left | :right | :up | :down => next.take_step(action)
    :tap => next.tap()
    :pry => next.pry()
    :set_prop => next.set_prop()
    :put_down => next.put_down()
    :winch => next.winch()
    :gather => next.gather()
    :wait => next.minutes += wait_minutes
    :leave => next.end_day()
  }

  next
}

// The game after one turn: she moves, and then whatever was creaking and is still overloaded
// breaks. The claims on what breaks are in answer.stet, and those on the cart are in money.stet.
//
// It can't reach a random number, the clock or anything else outside, so there's no luck in it.
pub fn Game.after(self, action: Action) -> Game uses nothing {
  // No move is refused because of what would follow it.
  claim if @after_move(action) returns _ { succeeds }

  // Each turn takes time unless she leaves, and there are none once the day is over.
  claim if succeeds {
    @ending is none and (action is :leave or result.minutes > @minutes)
  }

  // Unless she's hurt, the day ends just when she leaves or dusk comes, and well only at the cart.
  claim if succeeds and result.ending != :hurt {
    if action is :leave or result.minutes >= day_minutes {
      result.ending == if result.spot == yard { :drove_off } else { :caught_indoors }
    } else {
      result.ending is none
    }
  }

  warned = @creaking()
  var next = @after_move(action).after_collapse(warned)
  if next.ending is none and next.minutes >= day_minutes { next.end_day() }
  next
}

// The same turn, or none if it's refused, for claims that chain several turns. Inside a recursive
// spec function the prover won't suppose that a call of `after` returns, but it takes an optional
// result to be none for a call that doesn't (`stet doc PROVE-MORE.grows`).
pub fn Game.after_or_none(self, action: Action) -> Game? {
  @after(action) catch _ { none }
}

// The weight of the house, its rubble and stacks, the salvager and all that's on the cart.
pub spec fn Game.total_weight(self) -> Int {
  @house.weight() + @salvager_weight() + @cart.sum(piece => piece.kind.weight)
}

// A piece weighs the same whether it's pried, carried, set down or smashed.
pub proof fn no_weight_is_lost_or_made_up(day: Game, action: Action) {
  claim if day.after_move(action) returns moved { moved.total_weight() == day.total_weight() }
  claim if day.after(action) returns next { next.total_weight() == day.total_weight() }
}

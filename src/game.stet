// One day's salvage. Each action is one turn, however many minutes it takes.
import ./action { Action, Refusal }
import ./house { House, Level, Part, Place, Spot, bay_count, ceiling_at, upright_at }
import ./loads { Loads, Visitor }
import ./piece { Piece }
import ./route { Route }
import ./stepping { leads_to }

part work, stacks, answer, money

pub const day_minutes = 600

// The cart stands in the yard, just outside the door.
pub const yard = Spot { level: 0, bay: 0 }
pub const max_haul = 10
const own_weight = 2

// The props are hired, and one that doesn't come back loses its deposit.
pub const prop_count = 3
pub const prop_deposit = 40
pub const prop = Piece { kind: :prop, strength: 55 }

pub const heaviest_salvager = own_weight + max_haul + prop_count * prop.kind.weight

pub type Ending = drove_off | caught_indoors | hurt

pub type Game {
  pub readonly house: House,
  pub readonly spot: Spot = yard,
  // What she's carrying, and what she has brought out.
  pub readonly haul: List<Piece> = [],
  pub readonly cart: List<Piece> = [],
  pub readonly props: Size = prop_count,
  tapped: Set<Place> = Set(),
  pub readonly minutes: Size = 0,
  pub readonly ending: Ending? = none,
}
  claim @house.has_floor(@spot)
  claim @haul.sum(piece => piece.kind.weight) <= max_haul

pub fn Game.new(building: House) -> Game { Game { house: building } }

// From the first turn until the day is over. Each turn takes time, unless it ends the day.
pub fn Game.is_under_way(self) -> Bool { @minutes > 0 and @ending is none }

pub fn Game.haul_weight(self) -> Int { @haul.sum(piece => piece.kind.weight) }

pub spec fn Game.salvager_weight(self) -> Int {
  own_weight + @haul.sum(piece => piece.kind.weight) + @props * prop.kind.weight
}

// The weight of the house, its rubble and stacks, the salvager and all that's on the cart.
pub spec fn Game.total_weight(self) -> Int {
  @house.weight() + @salvager_weight() + @cart.sum(piece => piece.kind.weight)
}

// How many pieces just like this one are in her haul, in the stacks or on the cart.
pub spec fn Game.count_salvaged(self, piece: Piece) -> Int {
  @haul.count_of(piece) + @house.count_stacked(piece) + @cart.count_of(piece)
}

// The salvager as the house feels her, with her haul and her props.
pub fn Game.visitor(self) -> Visitor {
  claim result.spot == @spot and result.weight == @salvager_weight()

  Visitor { spot: @spot, weight: own_weight + @haul_weight() + @props * prop.kind.weight }
}

pub fn Game.loads(self) -> Loads {
  // The ground carries the house, its rubble and stacks, and her with her haul and her props.
  claim result.storeys[0].floors.sum() == @house.weight() + @salvager_weight()

  // All of her weight is on the floor of her own room, and is shared out from there.
  claim every place: Place {
    result.on(place) == loads.load_on(@house, @spot, @salvager_weight(), place)
  }

  Loads.of(@house, @visitor())
}

// Whether a piece is overloaded, in the words that the claims use.
pub spec fn Game.creaks(self, place: Place) -> Bool {
  loads.is_overloaded(@house, @spot, @salvager_weight(), place)
}

// The overloaded pieces, which are the ones that the screen warns of.
pub fn Game.creaking(self) -> List<Place> {
  claim every place: Place { result.has(place) == @creaks(place) }
  claim result == loads.strained(@house, @spot, @salvager_weight())

  loads.overloaded(@house, @visitor())
}

// Whether she can tell a piece's load and strength. Once she can, she follows them as they change.
pub fn Game.knows(self, place: Place) -> Bool {
  @house.piece(place) is some(piece) and (piece.kind is :prop or @tapped.has(place))
}

// The piece that she would pry: the upright beside her, or else the ceiling.
pub fn Game.target(self) -> Place {
  part: Part = if @house.room(@spot).upright is none { :ceiling } else { :upright }
  Place { spot: @spot, part }
}

// The way back to the cart, or none if she's cut off.
pub fn Game.way_out(self) -> Route? { route.routes(@house, @spot, not @haul.is_empty()).get(yard) }

// Whether every piece that stands now is still in `later`, apart from one that `action` pries.
pub spec fn Game.leaves_standing(self, action: Action, later: House) -> Bool {
  every place: Place {
    @house.piece(place) is none
      or (action is :pry and place == @target())
      or later.piece(place) == @house.piece(place)
  }
}

// The game after her part of a turn, and before the house has answered it.
pub fn Game.after_move(self, action: Action) -> Game {
  claim if succeeds { result.ending != :hurt }
  claim if succeeds { @leaves_standing(action, result.house) }
  claim if succeeds and action is :pry { result.house.piece(@target()) is none }
  claim if succeeds { result.total_weight() == @total_weight() }

  // She adds nothing to the house but one of her props, and moves no rubble.
  claim if succeeds {
    every place: Place {
      if @house.piece(place) is none and result.house.piece(place) is some(added) {
        action is :set_prop and place == (Place { spot: @spot, part: :upright }) and added == prop
      }
    }
  }

  claim if succeeds {
    every spot: Spot { result.house.room(spot).rubble == @house.room(spot).rubble }
  }

  // No move loses a piece that she has salvaged, and only a pry adds one.
  claim if succeeds {
    every piece: Piece {
      is_pried = action is :pry and @house.piece(@target()) == piece and piece.kind is not :prop
      result.count_salvaged(piece) == @count_salvaged(piece) + if is_pried { 1 } else { 0 }
    }
  }

  // She leaves every stack as it is, but for the one that she handles.
  claim if succeeds {
    every spot: Spot {
      @handles_stack(action, spot) or result.house.room(spot).stack == @house.room(spot).stack
    }
  }

  // Her whole haul joins that stack, and her props stay with her.
  claim if succeeds and action is :put_down | :winch {
    result.haul.size == 0 and result.cart == @cart and result.props == @props and every spot: Spot {
      if @handles_stack(action, spot) {
        result.house.room(spot).stack == @house.room(spot).stack + @haul
      }
    }
  }

  claim if @ending is none and action is :put_down { succeeds == (@haul.size > 0) }

  // Unless something is creaking, she can winch only to a room that she could walk to.
  claim if @ending is none and action is :winch {
    succeeds
      == (@haul.size > 0 and @spot.level > 0 and every spot: Spot {
        if @handles_stack(action, spot) and every place: Place { not @creaks(place) } {
          route.can_walk(@house, @spot, spot)
        }
      })
  }

  // Gathering moves one piece from her stack to her haul, and is refused only if none fits.
  claim if succeeds and action is :gather {
    result.cart == @cart and result.props == @props and any at, piece in @house.room(@spot).stack {
      @prefers(piece)
        and result.haul == @haul + [piece]
        and result.house.room(@spot).stack == @house.room(@spot).stack.without(at)
    }
  }

  claim if @ending is none and action is :gather {
    succeeds == any piece in @house.room(@spot).stack { @can_carry(piece) }
  }

  // Neither putting down nor gathering changes any load.
  claim every place: Place {
    if succeeds and action is :put_down | :gather {
      loads.load_on(result.house, result.spot, result.salvager_weight(), place)
        == loads.load_on(@house, @spot, @salvager_weight(), place)
    }
  } by {
    loads.at_her_feet(
      @house,
      result.house,
      @spot,
      @salvager_weight(),
      result.salvager_weight(),
      place,
    )
  }

  // She can always take a step that's there to take, and nothing else moves her.
  claim every to: Spot {
    if @ending is none and leads_to(@house, @spot, action, to) { succeeds and result.spot == to }
  }

  claim if succeeds {
    result.spot == @spot or leads_to(@house, @spot, action, result.spot)
  }

  // A step or a wait leaves the house alone, and she carries the same unless she comes to the cart.
  claim if succeeds and action is :left | :right | :up | :down | :wait {
    result.house == @house
      and result.props == @props
      and (result.haul == @haul or (action is not :wait and result.spot == yard))
  }

  // She can always prop a ceiling over an empty bay, for as long as she has props.
  claim if @ending is none and action is :set_prop {
    succeeds
      == (@props > 0
        and @house.room(@spot).upright is none
        and @house.room(@spot).ceiling is not none)
  }

  // A pry is refused only if she couldn't carry the piece, or it would leave something in the air.
  claim if @ending is none and action is :pry and @house.piece(@target()) is some(piece) {
    succeeds
      == ((piece.kind is :prop or @haul_weight() + piece.kind.weight <= max_haul)
        and @house.with_piece(@target(), none) is not none)
  }

  claim if @ending is none and action is :wait | :leave { succeeds }

  if @ending is not none { fail Refusal.day_over }
  var next = copy self
  match action {
    :left | :right | :up | :down => next.walk(action)
    :tap => next.tap()
    :pry => next.pry()
    :set_prop => next.set_prop()
    :put_down => next.put_down()
    :winch => next.winch()
    :gather => next.gather()
    :wait => next.minutes += wait_minutes
    :leave => next.end_day()
  }

  next
}

// The game after one turn: she moves, and then whatever was creaking and is still overloaded
// breaks.
//
// It can't reach a random number, the clock or anything else outside, so there's no luck in it.
pub fn Game.after(self, action: Action) -> Game uses nothing {
  // Until the day ends she can always wait, so the claims below don't hold merely by refusal.
  claim if @ending is none and action is :wait { succeeds }

  // Nor is any other move refused because of what would follow it.
  claim if @after_move(action) returns _ { succeeds }

  // A piece that wasn't creaking doesn't break. It falls only if it has nothing left to rest on.
  claim if succeeds {
    every place: Place {
      if not @creaks(place) and result.house.could_hold(place) {
        result.house.piece(place) == @after_move(action).house.piece(place)
      }
    }
  }

  // Nor does one that she eased in time.
  claim if succeeds {
    every place: Place {
      if not @after_move(action).creaks(place) and result.house.could_hold(place) {
        result.house.piece(place) == @after_move(action).house.piece(place)
      }
    }
  }

  // If she eased them all, nothing falls and she isn't hurt.
  claim if succeeds
      and every place: Place { not (@creaks(place) and @after_move(action).creaks(place)) } {
    result.house == @after_move(action).house and result.ending != :hurt
  }

  // A creak is no bluff.
  claim if succeeds {
    every place: Place {
      if @creaks(place) and @after_move(action).creaks(place) { result.house.piece(place) is none }
    }
  }

  // With no creak to warn her, she isn't hurt, and no piece goes but the one that she pries.
  claim if succeeds and every place: Place { not @creaks(place) } {
    result.ending != :hurt and @leaves_standing(action, result.house)
  }

  // She's hurt if her floor goes or a piece comes down in her room, and not otherwise.
  claim if succeeds {
    (result.ending == :hurt)
      == is_hit(@after_move(action).house, result.house, @after_move(action).spot)
  }

  // If she isn't, the collapse leaves her where her move did.
  claim if succeeds and result.ending != :hurt { result.spot == @after_move(action).spot }

  // After a step or a wait, what falls depends only on the house, what creaked, and her room and
  // weight. That's how the faint dust can foresee it.
  claim if succeeds and action is :wait { @is_answered(@spot, @salvager_weight(), result) }
  claim if succeeds and action is :left | :right | :up | :down {
    @is_answered(@after_move(action).spot, @after_move(action).salvager_weight(), result)
  }

  // No weight is lost or made up, whether it's pried, carried, set down or smashed.
  claim if succeeds { result.total_weight() == @total_weight() }

  // A piece is hers only once she has pried it, and then it's no longer in the house.
  claim if succeeds {
    if action is :pry {
      @house.piece(@target()) is some(piece)
        and result.cart + result.haul
          == @cart + @haul + if piece.kind is :prop { [] } else { [piece] }
        and result.house.piece(@target()) is none
    } else {
      action is :put_down | :winch | :gather or result.cart + result.haul == @cart + @haul
    }
  }

  // Otherwise a piece only passes between her haul and a stack, as `after_move` says.
  claim if succeeds {
    result.haul == @after_move(action).haul and result.cart == @after_move(action).cart
  }

  // A stack is smashed whole if the collapse hits its room, and is otherwise as her move left it.
  claim if succeeds {
    every spot: Spot {
      result.house.room(spot).stack
        == if is_hit(@after_move(action).house, result.house, spot) {
          []
        } else {
          @after_move(action).house.room(spot).stack
        }
    }
  }

  // It's paid for only when she brings it to the cart.
  claim if succeeds { result.spot == yard or result.cart == @cart }

  // And then all that she brought is paid for, and stays on the cart.
  claim if succeeds { @cart.is_prefix_of(result.cart) }
  claim if succeeds and @spot != yard and @after_move(action).spot == yard {
    result.cart == @cart + @haul
  }

  // Each turn takes time unless she leaves, and there are none once the day is over.
  claim if succeeds {
    @ending is none and (action is :leave or result.minutes > @minutes)
  }

  // Unless she's hurt, the day ends just when she leaves or dusk comes, and well only at the cart.
  claim if succeeds and result.ending != :hurt {
    if action is :leave or result.minutes >= day_minutes {
      result.ending == if result.spot == yard { :drove_off } else { :caught_indoors }
    } else {
      result.ending is none
    }
  }

  warned = @creaking()
  moved = @after_move(action)

  // If she eased every creak, none of the warned pieces is left to break.
  prove if every place: Place { not (@creaks(place) and moved.creaks(place)) } {
    every place in warned { not moved.creaks(place) }
  }

  var next = moved.after_collapse(warned)
  if next.ending is none and next.minutes >= day_minutes { next.end_day() }
  next
}

// Builds a mansion from its number: three storeys that narrow as they rise, and a tower.
import random { Rng }
import ./house {
  Bay, House, Level, Place, Room, Spot, Storey, Storeys, bay_count, ceiling_at, level_count,
  upright_at,
}
import ./loads { Loads, Visitor }
import ./piece { Kind, Piece }

// Bay 0 is the yard.
const first_bay = 1
const tower_bays = 5

// No more bays than this lie between two posts.
const longest_span = 3

// The gold pieces are the one under each upper staircase, and the tower's window.
pub const gold_count = 3

// The bays that a storey covers.
type Extent { left: Bay, right: Bay }

fn Extent.has(self, bay: Int) -> Bool { @left <= bay <= @right }

table usual_prices(kind: Kind) -> (Int, Int) {
  :beam   => (20, 45)
  :roof   => (15, 35)
  :wall   => (30, 70)
  :window => (60, 130)
  :pillar => (110, 190)
  :stairs => (170, 260)
  :prop   => (0, 0)
}

// Whether nothing is overloaded, wherever someone of this weight stands.
pub spec fn bears(building: House, weight: Int) -> Bool {
  every spot: Spot, place: Place {
    if building.has_floor(spot) and building.piece(place) is some(piece) {
      loads.load_on(building, spot, weight, place) <= piece.strength
    }
  }
}

pub fn build(number: Int, heaviest_visitor: Size) -> House uses nothing {
  claim bears(result, heaviest_visitor)

  var rng = random.new(number)
  extents = choose_extents(edit rng)
  stairs = choose_stairs(edit rng, extents)

  var storeys: Storeys = [[Room {}; bay_count]; level_count]
  for level in 0..level_count {
    edit storey = storeys[level]
    add_ceilings(edit rng, edit storey, extents[level], extents.get(level + 1))
    if stairs.get(level) is some(bay) { storey[bay].upright = usual(edit rng, :stairs) }
    if stairs.get(level + 1) is some(bay) { storey[bay].upright = keystone(edit rng, level) }
    if level == level_count - 1 {
      add_tower_window(edit rng, edit storey, extents[level], stairs)
    }

    add_posts(edit rng, edit storey, extents[level])
    add_hollow_uprights(edit rng, edit storey, extents[level])
  }

  with_strengths(edit rng, standing(storeys), heaviest_visitor)
}

fn standing(storeys: Storeys) -> House {
  House.of(storeys) else panic("each storey has posts, and lies within the one below")
}

fn choose_extents(edit rng: Rng) -> List<Extent> {
  ground = Extent { left: first_bay, right: bay_count - 1 }
  first = narrowed(edit rng, ground, 2 * rng.below(2))
  second = narrowed(edit rng, first, 2)
  left = rng.between(second.left, second.right + 1 - tower_bays)
  [ground, first, second, Extent { left, right: left + tower_bays - 1 }]
}

fn narrowed(edit rng: Rng, extent: Extent, bays: Int) -> Extent {
  from_left = rng.between(0, bays)
  Extent { left: extent.left + from_left, right: extent.right - (bays - from_left) }
}

// The bay of each staircase, from the ground up. There's always a walk from one to the next.
fn choose_stairs(edit rng: Rng, extents: [Extent]) -> List<Bay> {
  var stairs = List<Bay>()
  for landing in extents[1..] {
    var choices = List<Bay>()
    for bay in landing.left + 1..landing.right { choices.push(bay) }

    // A tower is narrow, so it may have no bay as far off as that.
    if stairs.last() is some(below) {
      farthest = choices.map(bay => (bay - below).abs()).max() else panic("a storey has bays")
      choices.retain(bay => (bay - below).abs() >= min(farthest, 3))
    }

    stairs.push(rng.choice(choices) else panic("the farthest bay is still a choice"))
  }

  stairs
}

fn priced(edit rng: Rng, kind: Kind, low: Int, high: Int) -> Piece {
  Piece { kind, strength: 0, price: 5 * rng.between(low / 5, high / 5) }
}

fn usual(edit rng: Rng, kind: Kind) -> Piece {
  (low, high) = usual_prices(kind)
  priced(edit rng, kind, low, high)
}

// The lower it is, the more it holds up and the more it's worth.
fn keystone(edit rng: Rng, level: Level) -> Piece {
  kind: Kind = if rng.below(2) == 0 { :pillar } else { :window }
  priced(edit rng, kind, 600 - 100 * level, 700 - 100 * level)
}

fn add_ceilings(edit rng: Rng, edit storey: Storey, extent: Extent, above: Extent?) {
  for bay in extent.left..=extent.right {
    is_floor = above is some(upstairs) and upstairs.has(bay)
    storey[bay].ceiling = usual(edit rng, if is_floor { :beam } else { :roof })
  }
}

fn add_tower_window(edit rng: Rng, edit storey: Storey, tower: Extent, stairs: [Bay]) {
  var bay = rng.between(tower.left + 1, tower.right - 2)
  if stairs.last() == bay { bay += 1 }
  storey[bay].upright = priced(edit rng, :window, 400, 480)
}

fn any_upright(edit rng: Rng) -> Piece {
  kind: Kind = match rng.below(10) {
    0..=4 => :wall
    5..=7 => :window
    else => :pillar
  }

  usual(edit rng, kind)
}

// Puts a wall at each end, and posts between them wherever a span would be too long.
fn add_posts(edit rng: Rng, edit storey: Storey, extent: Extent) {
  storey[extent.left].upright = usual(edit rng, :wall)
  storey[extent.right].upright = usual(edit rng, :wall)

  var last_post = extent.left
  for bay in extent.left + 1..=extent.right {
    if storey[bay].has_post() {
      last_post = bay
    } else if bay - last_post > longest_span {
      last_post = bay - rng.between(1, 2)
      storey[last_post].upright = any_upright(edit rng)
    }
  }
}

fn add_hollow_uprights(edit rng: Rng, edit storey: Storey, extent: Extent) {
  for bay in extent.left..=extent.right {
    if storey[bay].upright is none and rng.below(10) < 3 {
      storey[bay].upright = Piece { ..any_upright(edit rng), is_hollow: true }
    }
  }
}

// Whether no piece carries more than its peak, when the visitor stands at `spot`.
spec fn covers(peaks: Map<Place, Int>, building: House, spot: Spot, weight: Size) -> Bool {
  every place: Place {
    if building.has_floor(spot) and building.piece(place) is not none {
      peaks.get(place) is some(peak) and loads.load_on(building, spot, weight, place) <= peak
    }
  }
}

// The most that each piece carries, wherever the visitor stands.
fn peak_loads(building: House, weight: Size) -> Map<Place, Int> {
  claim every spot: Spot { covers(result, building, spot, weight) }

  var peaks = Map<Place, Int>()
  pieces = building.pieces()
  spots = house.all_spots()
  for at, spot in spots {
    invariant every done in spots[..at] { covers(peaks, building, done, weight) }

    if building.has_floor(spot) {
      raise_peaks(edit peaks, pieces, Loads.of(building, Visitor { spot, weight }))
    }
  }

  peaks
}

// Raises each piece's peak to what it carries now, if that's more.
fn raise_peaks(edit peaks: Map<Place, Int>, pieces: [(Place, Piece)], carried: Loads) {
  claim every place: Place {
    if (old peaks).get(place) is some(earlier) {
      peaks.get(place) is some(peak) and earlier <= peak
    }
  }

  claim every (place, _) in pieces { peaks.get(place) is some(peak) and carried.on(place) <= peak }

  for (place, _) in pieces {
    edit peak = peaks.get_or_insert(place, 0)
    peak = max(peak, carried.on(place))
  }
}

// Makes each piece a little stronger than it has to be.
fn with_strengths(edit rng: Rng, building: House, heaviest_visitor: Size) -> House {
  claim bears(result, heaviest_visitor)

  var storeys = copy building.storeys
  peaks = peak_loads(building, heaviest_visitor)
  for place, peak in peaks {
    invariant every level in 0..level_count {
      loads.has_same_rooms(storeys[level], building.storeys[level])
    }

    invariant every done, most in peaks {
      _rest.has(done) or (piece_in(storeys, done) is some(strong) and most <= strong.strength)
    }

    edit room = storeys[place.spot.level][place.spot.bay]
    edit slot = if place.part is :upright { room.upright } else { room.ceiling }
    edit piece = slot else panic("a place with a load has a piece")

    // A seated ceiling carries nothing yet, but has to be able to hang once its post is gone.
    piece.strength = max(peak + rng.between(0, 12), rng.between(18, 36))
  }

  strengthened = standing(storeys)
  prove every spot: Spot, place: Place {
    loads.load_on(strengthened, spot, heaviest_visitor, place)
      <= loads.load_on(building, spot, heaviest_visitor, place)
  } by {
    loads.lighter_loads_less(
      strengthened, building, spot, heaviest_visitor, heaviest_visitor, place,
    )
  }

  strengthened
}

spec fn piece_in(storeys: Storeys, place: Place) -> Piece? {
  room = storeys[place.spot.level][place.spot.bay]
  if place.part is :upright { room.upright } else { room.ceiling }
}

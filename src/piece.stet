// The pieces that a house is made of.

// Beams and roofs are ceilings, and the rest are uprights.
pub table Kind | weight: Size | title: Str {
  beam         | 4            | "oak beam"
  roof         | 8            | "slate roof"
  wall         | 5            | "panelled wall"
  window       | 3            | "stained glass"
  pillar       | 9            | "marble pillar"
  stairs       | 8            | "staircase"
  prop         | 1            | "prop"
}

pub data Piece {
  kind: Kind,
  // The most load that it can carry, including its own weight.
  strength: Size,
  // What the cart pays for it, in pounds.
  price: Size = 0,
  // A hollow upright looks like any other, but holds nothing up.
  is_hollow: Bool = false,
}

// A piece that's worth this much or more is shown in gold.
pub const gold_price = 300

pub fn Piece.is_gold(self) -> Bool { @price >= gold_price }

pub fn price_of(pieces: [Piece]) -> Int { pieces.sum(piece => piece.price) }

pub fn weight_of(piece: Piece?) -> Size { piece?.kind.weight else 0 }

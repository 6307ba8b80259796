// What a day earns her.
part of game

pub fn Game.takings(self) -> Int { price_of(@cart) }

// A day that ends badly costs half of the takings. She keeps the odd pound.
pub fn Game.forfeit(self) -> Int {
  if @ending is none or @ending == :drove_off { 0 } else { @takings() / 2 }
}

pub fn Game.lost_deposits(self) -> Int { (prop_count - @props) * prop_deposit }

pub fn Game.profit(self) -> Int {
  spec earned = @cart.sum(piece => piece.price)
  spec kept = result + (prop_count - @props) * prop_deposit

  // Only the cart pays, and a bad ending leaves her half of it, rounded up.
  claim if @ending is some(:hurt | :caught_indoors) {
    earned <= 2 * kept <= earned + 1
  } else {
    kept == earned
  }

  @takings() - @forfeit() - @lost_deposits()
}

// ## The rules

// How many pieces just like this one are in her haul, in the stacks or on the cart.
pub spec fn Game.count_salvaged(self, piece: Piece) -> Int {
  @haul.count_of(piece) + @house.count_stacked(piece) + @cart.count_of(piece)
}

pub proof fn each_piece_is_in_one_place(day: Game, action: Action) {
  // No move loses a piece that she has salvaged, and only a pry adds one.
  claim if day.after_move(action) returns moved {
    every piece: Piece {
      is_pried =
        action is :pry and day.house.piece(day.target()) == piece and piece.kind is not :prop
      moved.count_salvaged(piece) == day.count_salvaged(piece) + if is_pried { 1 } else { 0 }
    }
  }

  // A piece is hers only once she has pried it, and then it's no longer in the house.
  claim if day.after(action) returns next {
    if action is :pry {
      day.house.piece(day.target()) is some(piece)
        and next.cart + next.haul
          == day.cart + day.haul + if piece.kind is :prop { [] } else { [piece] }
        and next.house.piece(day.target()) is none
    } else {
      action is :put_down | :winch | :gather or next.cart + next.haul == day.cart + day.haul
    }
  }

  // Otherwise a piece only passes between her haul and a stack, as stacks.stet says.
  claim if day.after(action) returns next {
    next.haul == day.after_move(action).haul and next.cart == day.after_move(action).cart
  }
}

pub proof fn she_is_paid_at_the_cart(day: Game, action: Action) {
  // A piece is paid for only when she brings it to the cart.
  claim if day.after(action) returns next { next.spot == yard or next.cart == day.cart }

  // And then all that she brought is paid for, and stays on the cart.
  claim if day.after(action) returns next { day.cart.is_prefix_of(next.cart) }
  claim if day.after(action) returns next
      and day.spot != yard
      and day.after_move(action).spot == yard {
    next.cart == day.cart + day.haul
  }
}

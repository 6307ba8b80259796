// What a day earns her.
part of game

pub fn Game.takings(self) -> Int { @cart.sum(piece => piece.price) }

// A day that ends badly costs half of the takings. She keeps the odd pound.
pub fn Game.forfeit(self) -> Int {
  if @ending is none or @ending == :drove_off { 0 } else { @takings() / 2 }
}

pub fn Game.lost_deposits(self) -> Int { (prop_count - @props) * prop_deposit }

pub fn Game.profit(self) -> Int {
  spec earned = @cart.sum(piece => piece.price)
  spec kept = result + (prop_count - @props) * prop_deposit

  // Only the cart pays, and a bad ending leaves her half of it, rounded up.
  claim if @ending is some(:hurt | :caught_indoors) {
    earned <= 2 * kept <= earned + 1
  } else {
    kept == earned
  }

  @takings() - @forfeit() - @lost_deposits()
}

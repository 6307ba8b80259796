// What came down in a turn that went from `before` to `after`, and what that cost her.
import ./action { Action }
import ./game { Game }
import ./house { House, Place }
import ./piece { Piece, price_of }

// The standing pieces that fell.
pub fn fallen(before: Game, action: Action, after: Game) -> List<(Place, Piece)> {
  missing_from(after.house, before_the_fall(before, action))
}

// What she lost by those pieces, and by the stacks that were smashed.
pub fn cost(before: Game, action: Action, after: Game) -> Int {
  whole = before_the_fall(before, action)
  in_stacks = price_of(whole.stacked()) - price_of(after.house.stacked())
  missing_from(after.house, whole).sum(((_, piece)) => cost_of(piece)) + in_stacks
}

// The house after her part of the turn, and before anything fell.
fn before_the_fall(before: Game, action: Action) -> House {
  moved = before.after_move(action) catch _ { panic("a turn that was taken wasn't refused") }
  moved.house
}

fn missing_from(ruined: House, whole: House) -> List<(Place, Piece)> {
  whole.pieces().filter(((place, _)) => ruined.piece(place) is none)
}

fn cost_of(smashed: Piece) -> Int {
  if smashed.kind is :prop { game.prop_deposit } else { smashed.price }
}

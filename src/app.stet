// The state of the interface: the day that's being played, and what's being said about it.
import ./game { Action, Game }
import ./mansion
import ./words

pub type MansionNumber = u32

pub type Dialog = help | leaving

pub type App {
  pub readonly number: MansionNumber,
  pub readonly game: Game,
  // What came of the last key.
  pub readonly message: Text =
    "The wrecking crew comes at six. Take what you can, and be back at the cart.",
  pub dialog: Dialog? = none,
}

pub fn App.new(number: MansionNumber) -> App {
  App { number, game: Game.new(mansion.build(number, game.heaviest_salvager)) }
}

pub fn App.act(edit self, action: Action) {
  next = @game.after(action) catch refusal {
    @message = refusal.message
    return
  }

  @message = words.narrate(@game, action, next)
  @game = next
}

pub fn App.replay(edit self) { self = App.new(@number) }

pub fn App.next_mansion(edit self) { self = App.new(@number +% 1) }

// The state of the interface: the day that's being played, and what's being said about it.
import ./action { Action }
import ./crash
import ./game { Game }
import ./house { Place }
import ./loads
import ./mansion
import ./picture { Tumble }
import ./piece { Piece }
import ./rival
import ./walk
import ./words

pub type MansionNumber = u32

pub type Dialog = help | leaving | quitting

// A terminal doesn't say when a key is let go, so one that comes again this soon is taken to be
// held down. A keyboard waits much longer before its first repeat than between the later ones.
const first_repeat_time = 2s
const repeat_time = 300ms

// What a key asks for: one turn, or the whole walk back to the cart.
pub type Command = turn(Action) | walk_back

type Press { command: Command, time: Duration, is_repeat: Bool = false }

// What a command leads to: the game, what's said of it, and the pieces that fell on the way.
type Outcome { game: Game, message: Text, fallen: List<(Place, Piece)> }

pub type App {
  pub readonly number: MansionNumber,
  pub readonly game: Game,
  pub readonly rival_profit: Int,
  // What came of the last key.
  pub readonly message: Text,
  // Whether that key was ignored, since it may have been held down.
  pub readonly has_ignored_key: Bool = false,
  // This is only for show. The game has already moved on.
  pub readonly tumble: Tumble = Tumble {},
  pub dialog: Dialog? = none,
  // The latest press of the key that set off a creak, until she lets go of it.
  held: Press? = none,
}
  claim @held is none or any place: Place { @game.creaks(place) }

pub fn App.new(number: MansionNumber) -> App uses nothing {
  // While the mansion is untouched, nothing creaks, wherever she stands and whatever she hauls.
  claim every day: Game, place: Place {
    if day.house == result.game.house and day.props <= game.prop_count { not day.creaks(place) }
  }

  start = Game.new(mansion.build(number, game.heaviest_salvager))
  prove every day: Game, place: Place {
    if day.house == start.house and day.props <= game.prop_count { not day.creaks(place) }
  } by {
    loads.lighter_loads_less(
      day.house,
      day.house,
      day.spot,
      day.salvager_weight(),
      game.heaviest_salvager,
      place,
    )
  }

  rival_profit = rival.day(start).profit()
  App { number, game: start, rival_profit, message: words.challenge(rival_profit) }
}

// Whether this could be the key that set off a creak, still held down.
fn App.could_be_held(self, command: Command, now: Duration) -> Bool {
  press = @held else return false
  press.command == command
    and now - press.time < if press.is_repeat { repeat_time } else { first_repeat_time }
}

// This fails if the game refuses the command.
fn outcome_of(day: Game, command: Command) -> Outcome {
  match command {
    :turn(action) => {
      next = day.after(action)
      Outcome {
        message: words.narrate(day, action, next),
        fallen: crash.fallen(day, action, next),
        game: next,
      }
    }
    :walk_back => {
      // Nothing can fall after the first step, since she stops at a creak.
      walked = walk.to_cart(day)
      Outcome {
        message: words.narrate_walk(day, walked.steps[0], walked.end),
        fallen: crash.fallen(day, walked.steps[0], walked.end),
        game: walked.end,
      }
    }
  }
}

// `now` is how long the program has been running.
pub fn App.act(edit self, command: Command, now: Duration) uses nothing {
  // A key is said to be ignored just when it is, and then it leaves the game alone.
  claim @has_ignored_key == (old self).could_be_held(command, now)
  claim if @has_ignored_key { identical(@game, old @game) }

  // No key is ignored unless something is creaking.
  claim if @has_ignored_key {
    any place: Place { @game.creaks(place) }
  }

  // Otherwise it takes exactly that turn or that walk by the game's rules, whenever it's pressed,
  // or leaves the game alone if they refuse it.
  claim @has_ignored_key or match command {
    :turn(action) =>
      identical(@game, if (old @game).after(action) returns next { next } else { old @game })
    :walk_back =>
      identical(@game, if walk.to_cart(old @game) returns walked { walked.end } else { old @game })
  }

  // However it's pressed or held, the walk back never gets her hurt.
  claim if command is :walk_back { @game.ending != :hurt or (old @game).ending == :hurt }

  // A key that's held down would spend the warning turn before she had seen it.
  @has_ignored_key = @could_be_held(command, now)
  if @has_ignored_key {
    @held = Press { command, time: now, is_repeat: true }
    return
  }

  Outcome { game: next, message, fallen } = outcome_of(@game, command) catch refusal {
    @message = refusal.message
    return
  }

  @held = if next.creaking().is_empty() { none } else { Press { command, time: now } }
  @game = next
  @message = message
  @tumble = Tumble { pieces: fallen }
}

pub fn App.advance_tumble(edit self) {
  @tumble.rows += 1
  if @tumble.rows >= picture.rows { @tumble = Tumble {} }
}

pub fn App.replay(edit self) { self = App.new(@number) }

pub fn App.next_mansion(edit self) { self = App.new(@number +% 1) }

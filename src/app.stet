// The state of the interface: the day that's being played, and what's being said about it.
import ./action { Action }
import ./game { Game }
import ./house { Place }
import ./loads
import ./mansion
import ./picture { Tumble }
import ./rival
import ./walk
import ./words

pub type MansionNumber = u32

pub type Dialog = help | leaving | quitting

// A terminal doesn't say when a key is let go, so one that comes again this soon is taken to be
// held down. A keyboard waits much longer before its first repeat than between the later ones.
const first_repeat_time = 2s
const repeat_time = 300ms

// What a key asks for: one turn, or the whole walk back to the cart.
type Command = turn(Action) | walk_back

type Press { command: Command, time: Duration, is_repeat: Bool = false }

pub type App {
  pub readonly number: MansionNumber,
  pub readonly game: Game,
  pub readonly rival_profit: Int,
  // What came of the last key.
  pub readonly message: Text,
  // Whether that key was ignored, since it may have been held down.
  pub readonly has_ignored_key: Bool = false,
  // This is only for show. The game has already moved on.
  pub readonly tumble: Tumble = Tumble {},
  pub dialog: Dialog? = none,
  // The latest press of the key that set off a creak, until she lets go of it.
  held: Press? = none,
}
  claim @held is none or any place: Place { @game.creaks(place) }

pub fn App.new(number: MansionNumber) -> App uses nothing {
  // While the mansion is untouched, nothing creaks, wherever she stands and whatever she hauls.
  claim every day: Game, place: Place {
    if day.house == result.game.house and day.props <= game.prop_count { not day.creaks(place) }
  }

  start = Game.new(mansion.build(number, game.heaviest_salvager))
  prove every day: Game, place: Place {
    if day.house == start.house and day.props <= game.prop_count { not day.creaks(place) }
  } by {
    loads.lighter_loads_less(
      day.house,
      day.house,
      day.spot,
      day.salvager_weight(),
      game.heaviest_salvager,
      place,
    )
  }

  rival_profit = rival.day(start).profit()
  App { number, game: start, rival_profit, message: words.challenge(rival_profit) }
}

// Whether this could be the key that set off a creak, still held down.
fn App.could_be_held(self, command: Command, now: Duration) -> Bool {
  press = @held else return false
  press.command == command
    and now - press.time < if press.is_repeat { repeat_time } else { first_repeat_time }
}

// A key that's held down would spend the warning turn before she had seen it.
fn App.ignores(edit self, command: Command, now: Duration) -> Bool {
  @has_ignored_key = @could_be_held(command, now)
  if @has_ignored_key { @held = Press { command, time: now, is_repeat: true } }
  @has_ignored_key
}

// `now` is how long the program has been running.
pub fn App.act(edit self, action: Action, now: Duration) uses nothing {
  // Unless it's ignored, a key takes exactly one turn by the game's rules, whenever it's pressed.
  claim if not (old self).could_be_held(:turn(action), now)
      and (old @game).after(action) returns next {
    identical(@game, next)
  }

  // A key is said to be ignored just when it is, and then it leaves the game alone.
  claim @has_ignored_key == (old self).could_be_held(:turn(action), now)
  claim if @has_ignored_key { identical(@game, old @game) }

  // No key is ignored unless something is creaking.
  claim if @has_ignored_key {
    any place: Place { @game.creaks(place) }
  }

  if @ignores(:turn(action), now) { return }
  next = @game.after(action) catch refusal {
    @message = refusal.message
    return
  }

  @message = words.narrate(@game, action, next)
  @move_on(Press { command: :turn(action), time: now }, action, next)
}

pub fn App.walk_back(edit self, now: Duration) uses nothing {
  // Unless it's ignored, the key takes just that walk. Otherwise it leaves the game alone.
  claim if not @has_ignored_key and walk.to_cart(old @game) returns walked {
    identical(@game, walked.end)
  } else {
    identical(@game, old @game)
  }

  // However it's pressed or held, it never gets her hurt.
  claim @game.ending != :hurt or (old @game).ending == :hurt

  claim @has_ignored_key == (old self).could_be_held(:walk_back, now)
  claim if @has_ignored_key {
    any place: Place { @game.creaks(place) }
  }

  if @ignores(:walk_back, now) { return }
  walked = walk.to_cart(@game) catch refusal {
    @message = refusal.message
    return
  }

  // Nothing can fall after the first step, since she stops at a creak.
  first = walked.steps[0]
  @message = words.narrate_walk(@game, first, walked.end)
  @move_on(Press { command: :walk_back, time: now }, first, walked.end)
}

// Goes on to the game that a key has led to, and shows what fell in `action`.
fn App.move_on(edit self, press: Press, action: Action, next: Game) {
  @held = if next.creaking().is_empty() { none } else { press }
  @tumble = Tumble { pieces: words.fallen(@game, action, next) }
  @game = next
}

pub fn App.advance_tumble(edit self) {
  @tumble.rows += 1
  if @tumble.rows >= picture.rows { @tumble = Tumble {} }
}

pub fn App.replay(edit self) { self = App.new(@number) }

pub fn App.next_mansion(edit self) { self = App.new(@number +% 1) }

// What the game says about a turn, a piece and a day.
import ./action { Action }
import ./crash
import ./forecast
import ./game { Ending, Game }
import ./house { Place }
import ./mansion { gold_count }
import ./piece { Piece, price_of }

const opening_hour = 8

pub fn clock(minutes: Int) -> Text { "{opening_hour + minutes / 60}:{(minutes % 60).zero_pad(2)}" }

pub fn pounds(amount: Int) -> Text {
  "{if amount < 0 { "-" } else { "" }}£{amount.abs().with_commas()}"
}

// The piece that she would pry, and what she knows of it.
pub fn describe_target(state: Game) -> Text {
  if state.spot == game.yard { return "Your cart. What you bring here is yours." }
  place = state.target()
  found = state.house.piece(place) else return "There's nothing left to pry here."
  lead = if place.part is :ceiling { "Overhead" } else { "Here" }
  worth = if found.kind is :prop {
    ""
  } else {
    ", {pounds(found.price)}, weighs {found.kind.weight}"
  }

  "{lead}: {found.kind.title}{worth}. {describe_load(state, place, found)}"
}

fn describe_load(state: Game, place: Place, found: Piece) -> Text {
  if not state.knows(place) { return "Not tapped yet." }
  if found.is_hollow { return "It holds nothing up." }
  "It carries {state.loads().on(place)}, and can take {found.strength}."
}

// The stack in her own room, if there is one.
pub fn describe_stack(state: Game) -> Text? {
  room = state.house.room(state.spot)
  if room.stack.is_empty() { return none }
  count = room.stack.size.with_noun("piece", "pieces")
  "Stack: {count}, {pounds(price_of(room.stack))}, weighs {room.stack_weight()}."
}

// The lines of "End the day?". The deposits and the profit come from the very turn that leaving
// would take, so they can't differ from the reckoning.
pub fn describe_leaving(state: Game) -> List<Text> {
  ended = state.after(:leave) catch _ { panic("she can always leave until the day is over") }
  stacked = state.house.stacked()

  var lines = List<Text>()
  lines.push(
    if state.spot == game.yard {
      "You'll drive off with what's on the cart."
    } else {
      "You aren't at the cart. The crew will fetch you out, for your haul and half of the cart."
    }
  )
  if not stacked.is_empty() {
    lines.push("You'll leave {pounds(price_of(stacked))} in stacks.")
  }

  if ended.lost_deposits() > 0 {
    lines.push("You'll lose {pounds(ended.lost_deposits())} for props.")
  }

  lines.push("Your profit will be {pounds(ended.profit())}.")
  lines
}

pub fn describe_forecast(state: Game) -> Text {
  // The dust alone wouldn't tell her whether she may stay where she is.
  if forecast.injury(state, :pry) is not none and forecast.injury(state, :wait) is none {
    return if forecast.spreads_to(state, state.spot) {
      "The collapse will spread here, and prying would bring it down on you now."
    } else {
      "You can stand here, but prying would bring the collapse down on you."
    }
  }

  known = forecast.of_prying(state) catch refusal { return refusal.message }
  match known {
    :untapped => ""
    :collapse => "Prying it wouldn't stop the collapse."
    :shift([], true) => "Prying it would shift weight onto pieces that you haven't tapped."
    :shift([], false) => "Prying it would overload nothing."
    :shift(overloaded, is_uncertain) => {
      marked = if overloaded.size == 1 { "piece" } else { "{overloaded.size} pieces" }
      doubt = if is_uncertain { " and perhaps untapped ones too." } else { "" }
      "Prying it would overload the {marked} marked ?{doubt}"
    }
  }
}

// What's said of a turn.
pub fn narrate(before: Game, action: Action, after: Game) -> Text {
  headline(before, action, after) else describe_action(before, action, after)
}

// What's said of a walk back that began with this step.
pub fn narrate_walk(before: Game, first: Action, after: Game) -> Text {
  headline(before, first, after) else describe_walk(after)
}

// A crash, or else a load for the cart, is told in place of whatever else a key did.
fn headline(before: Game, action: Action, after: Game) -> Text? {
  fallen = crash.fallen(before, action, after)
  if not fallen.is_empty() {
    what = if fallen is [(_, only)] {
      "The {only.kind.title} comes"
    } else {
      "{fallen.size} pieces come"
    }

    return "CRASH! {what} down, and {pounds(crash.cost(before, action, after))} is smashed."
  }

  loaded = after.takings() - before.takings()
  if loaded > 0 { "You load {pounds(loaded)} onto the cart." } else { none }
}

const winched = "You winch your haul down by rope."

fn describe_action(before: Game, action: Action, after: Game) -> Text {
  if not before.creaking().is_empty() and after.creaking().is_empty() {
    return if action is :winch { "{winched} The creaking stops." } else { "The creaking stops." }
  }

  match action {
    :tap => sound(after)
    :pry if after.haul.size > before.haul.size =>
      "The {after.haul[before.haul.size].kind.title} comes free."
    :pry => "You take the prop back."
    :set_prop => "You wedge a prop under the ceiling."
    :put_down => "You put down your haul."
    :winch => winched
    :gather => "You gather the {after.haul[before.haul.size].kind.title} from the stack."
    :wait => "You stand and listen."
    :left | :right | :up | :down | :leave => ""
  }
}

fn describe_walk(end: Game) -> Text {
  if end.spot == game.yard { return "You walk back to the cart." }
  if end.ending is none { "A creak stops you on your way to the cart." } else { "" }
}

fn sound(state: Game) -> Text {
  match state.house.room(state.spot).upright {
    some(upright) if upright.is_hollow => "Tok, tok. It rings hollow."
    some(_) => "Thud. It's carrying weight."
    none => "You sound the timbers, and chalk up what they can spare."
  }
}

// This covers every creaking piece, since she hears them all.
pub fn warning(state: Game) -> Text? {
  creaking = state.creaking()
  first = try state.house.piece(try creaking.first())
  if creaking.size == 1 {
    "CREAK! The {first.kind.title} marked ! will break after your move, unless eased."
  } else {
    "CREAK! {creaking.size} pieces marked ! will break after your move, unless eased."
  }
}

pub fn challenge(rival_profit: Int) -> Text {
  "Careful Hob says there's {pounds(rival_profit)} in this house, and no more. Prove him wrong."
}

pub fn verdict(state: Game, rival_profit: Int) -> Text {
  saved = state.cart.count(each => each.is_gold())
  lead = state.profit() - rival_profit
  against = match lead.sign() {
    1 => "You beat Careful Hob by {pounds(lead)}"
    0 => "You match Careful Hob to the pound"
    else => "Careful Hob would have made {pounds(-lead)} more"
  }

  "{against}. You saved {saved} of the {gold_count} gold pieces."
}

pub table epitaph(ending: Ending) -> Str {
  :drove_off      => "You drive off before the ball swings"
  :caught_indoors => "The crew hauls you out, and takes its cut"
  :hurt           => "You're dug out, and the doctor takes his fee"
}

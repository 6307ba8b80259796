import random
import ./action { Action }
import ./house { Spot, upright_at }
import ./moves { played }
import ./player { Player, screen_after }
import ./route
import ./sketch { house_of, weakened }

// ## A whole day

// This is the example in README.md.
test "a prop in a gold pillar's place beats Careful Hob in mansion 30" {
  var player = Player(30)
  for (keys, shown) in [
    ("", "Careful Hob says there's £615 in this house, and no more. Prove him wrong."),
    ("llt", "Here: marble pillar, £675, weighs 9. It carries 55, and can take 71."),
    ("p", "The marble pillar comes free."),
    ("", "CREAK! 2 pieces marked ! will break after your move, unless eased."),
    ("b", "The creaking stops."),
    ("", "Here: prop. It carries 47, and can take 55."),
    ("c", "8:30 of 18:00  Haul 0/10 £0  Props 2  Cart £675"),
    ("", "You load £675 onto the cart."),
    ("ey", "Cart £675, less £40 for props. Your profit is £635."),
    ("", "You beat Careful Hob by £20. You saved 1 of the 3 gold pieces."),
  ] {
    expect player.press(keys).contains(shown)
  }
}

// ## The keys and the help

test "each key takes the action that README.md gives it" {
  (key, action) = each(
    ("h", Action.left),
    ("\x1b[D", Action.left),
    ("l", Action.right),
    ("\x1b[C", Action.right),
    ("k", Action.up),
    ("\x1b[A", Action.up),
    ("j", Action.down),
    ("\x1b[B", Action.down),
    ("t", Action.tap),
    ("p", Action.pry),
    ("b", Action.set_prop),
    ("d", Action.put_down),
    ("w", Action.winch),
    ("g", Action.gather),
    (" ", Action.wait),
  )

  // Nine steps lead to the foot of the stairs, and eight to an empty bay. There's a piece to pry
  // two bays from the top of the stairs.
  way = match action {
    :set_prop => "llllllll"
    :down => "lllllllllk"
    :put_down | :winch => "lllllllllkllp"
    :gather => "lllllllllkllpd"
    else => "lllllllll"
  }

  var player = Player()
  _ = player.send(way)
  expected = player.day().after(action)
  _ = player.send(key)
  expect player.day() == expected
}

test "walking and tapping take time, and tell her about the wall" {
  expect screen_after("").contains("8:00 of 18:00")
  expect screen_after("l").contains("Here: panelled wall")
    and screen_after("l").contains("Not tapped")
  expect screen_after("lt").contains("8:05") and screen_after("lt").contains("It carries")
}

test "a hollow pillar rings hollow, and a second tap is refused" {
  var player = Player(9)
  tapped = player.press("llt")
  expect tapped.starts_with("8:06") and tapped.contains("Tok, tok. It rings hollow.")
  expect tapped.contains("Here: marble pillar, £130, weighs 9. It holds nothing up.")

  again = player.press("t")
  expect again.starts_with("8:06")
    and again.contains("There's nothing new to learn by tapping here.")
}

test "in an empty bay, a tap, a prop, a pry and a wait each say what they did" {
  var player = Player(7)
  for (keys, time, said) in [
    ("llt", "8:06", "You sound the timbers, and chalk up what they can spare."),
    ("", "8:06", "Overhead: oak beam, £30, weighs 4. It carries 7, and can take 35."),
    ("b", "8:11", "You wedge a prop under the ceiling."),
    ("p", "8:16", "You take the prop back."),
    (" ", "8:17", "You stand and listen."),
  ] {
    text = player.press(keys)
    expect text.starts_with(time) and text.contains(said)
  }
}

test "a refusal is explained, and takes no time" {
  expect screen_after("k").contains("There's no staircase") and screen_after("k").contains("8:00")
}

test "a step, a prop or a pry that's refused gives its own reason" {
  (mansion, keys, time, said) = each(
    (7, "h", "8:00", "You can't go that way."),
    (7, "hb", "8:00", "There's nothing overhead to prop up."),
    (7, "hbp", "8:00", "There's nothing here to pry loose."),
    (7, "hbplb", "8:01", "A prop needs an empty bay."),
    (62, "llkhh", "8:06", "There's no floor that way."),
    (0, "lllllllllkhhhhhhh", "8:18", "Those slates are too steep to walk on."),
    (58, "lllblbllblb", "8:22", "You have no props left."),
  )

  text = screen_after(keys, u32(mansion))
  expect text.starts_with(time) and text.contains(said)
}

test "the help fits the screen, and holds the game still" {
  expect screen_after("?").contains("Press Enter to play.") and not screen_after("?").contains("…")
  expect screen_after("?l\r").contains("8:00")
}

test "the help is shown whole, and explains both kinds of dust and the gold" {
  text = screen_after("?")
  for line in help.lines() { expect text.contains(line) }
  for mark in [":   :", ".   .", "marked £"] { expect help.contains(mark) }
}

test "the help and the line of keys each give every key" {
  key_line = screen_after("").lines()[rows - 1]
  for key in ["c", "t", "p", "b", "d", "w", "g", "space", "e", "q"] {
    expect key_line.contains(" {key} ")
    expect help.contains("\n{key}  ") or help.contains("  {key}  ")
  }

  expect key_line.starts_with("←↑↓→") and key_line.contains("? help q quit")
  expect help.contains("marked #")
}

// ## The screen as a whole

test "a small terminal asks for more room, and takes no turns" {
  var player = Player(size: (79, 24))
  expect player.press("l").contains("at least 80 by 24") and player.day().minutes == 0
  _ = player.press("q")
  expect player.session.has_quit()

  var roomy = Player(size: (200, 60))
  expect roomy.press("l").contains("8:01")
}

test "the game is in the middle of a larger terminal" {
  var player = Player(size: (100, 30))
  lines = player.look().lines()
  expect lines[..3].all(line => line.is_blank())
  expect lines[3].starts_with(" ".repeat(10) + "8:00 of 18:00")
}

fn header(day: Game) -> Frame {
  var frame = Frame.new((columns, 1))
  draw_header(edit frame, day)
  frame
}

test "the clock turns red when the walk out leaves her half an hour" {
  far = played(Game.new(house_of([])), ">".repeat(10) + ".".repeat(549))
  expect header(far).runs()[0][0].style.color != alarm
  expect header(played(far, ".")).runs()[0][0].style.color == alarm
}

test "the header says when she's cut off" {
  upstairs = played(Game.new(house_of([" ===", " S W"])), ">^>>")
  expect header(upstairs).text().contains("Exit 6 min")

  weak_stairs = weakened(upstairs.house, upright_at(0, 1), 14)
  expect header(played(Game.new(weak_stairs), ">^>")).text().contains("NO WAY OUT")
}

test "whatever is typed, each line fits and each creak is announced" (number: u32) {
  keys = "lllllhhhkkjttpppbdwgc ".char_list()
  var player = Player(number), rng = random.new(number)
  for _ in 0..40 {
    text = player.press("{keys[rng.below(keys.size)]}", pause: 1s)
    state = player.state
    lines = if state.game.ending is some(ending) { reckoning(state, ending) } else { advice(state) }
    for (line, _) in lines { expect text.contains(line) }
    if state.game.ending is none {
      expect text.contains("CREAK!") == not state.game.creaking().is_empty()
    }
  }
}

// ## Forecasts

test "the screen says how far the cart is, and what a pry would overload" {
  expect screen_after("llllll").contains("Exit 6 min")
  expect screen_after("llllllt").contains("Prying it would overload")
  expect screen_after("llllllp").contains("CREAK!")
}

test "the screen warns of a pry that would bring a collapse down on her" {
  text = screen_after("lllpl", mansion: 639)
  expect text.contains(":\\●/:") and text.contains("prying would bring it down on you now")
  expect screen_after("lllplp", mansion: 639).contains("You're dug out")

  // Where she was a move earlier, standing still isn't safe.
  expect not screen_after("lllp", mansion: 639).contains("You can stand here")
  expect not screen_after("lllp", mansion: 639).contains("The collapse will spread here")
}

test "she's told that she can stand here only if she could wait out the whole collapse" {
  doomed = screen_after("lllpl", mansion: 639)
  expect doomed.contains(
    "The collapse will spread here, and prying would bring it down on you now."
  )
  expect doomed.contains(":\\●/:") and not doomed.contains("You can stand here")

  expect not screen_after("lllpl ", mansion: 639).contains("You're dug out")
  expect screen_after("lllpl  ", mansion: 639).contains("You're dug out")

  safe = screen_after("llllllllph", mansion: 464)
  expect safe.contains("You can stand here, but prying would bring the collapse down on you.")
  expect safe.contains(":\\●/:")

  later = screen_after("llllllllph    ", mansion: 464)
  expect not later.contains("You're dug out") and not later.contains("CREAK!")
}

test "a pry that a collapse would follow isn't called safe" {
  expect screen_after("llltlphp", mansion: 145).contains("You're dug out")
  expect not screen_after("llltlph", mansion: 145).contains("would overload nothing")
  expect screen_after("llltlph", mansion: 145).contains("Prying it wouldn't stop the collapse.")
}

test "the forecast doesn't point to marks that aren't there" {
  // Both pieces that it spoke of are creaking already, so they're marked ! and not ?
  expect not screen_after("lplkt", mansion: 2415).contains("marked ?")
}

test "a forecast that marks pieces says that untapped ones may be overloaded too" {
  expect screen_after("lt", mansion: 2)
    .contains("Prying it would overload the piece marked ? and perhaps untapped ones too.")
  expect screen_after("ltp", mansion: 2).contains("CREAK! 2 pieces")
  expect screen_after("lt", mansion: 4)
    .contains("Prying it would overload the 2 pieces marked ? and perhaps untapped ones too.")
}

// ## Held keys

test "a held key whose first press sets off a creak is ignored after that, and the screen says so" {
  var player = Player(70)
  for key in "llllllllkhhhkhph".chars {
    expect not player.press("{key}", pause: 1s).contains("held down")
  }

  warned = player.day()
  for repeat in 0..30 {
    text = player.press("h", pause: if repeat == 0 { 500ms } else { 30ms })
    expect player.day() == warned and text.contains("CREAK!")
    expect text.contains("may have been held down. Let go, and press it again if you mean it.")
  }

  expect player.press("h", pause: 1s).contains("You're dug out")
}

test "a refused key isn't said to have been held down" {
  var player = Player()
  expect player.press("llllllpp", pause: 1s).contains("That key may have been held down")

  text = player.press("k", pause: 1s)
  expect text.contains("There's no staircase")
  expect not text.contains("That key may have been held down")
}

// ## Crashes

test "a collapse tumbles down, and then the screen is still" {
  var player = Player()
  first = player.send("llllllph")
  expect first.contains("CRASH!") and not player.state.tumble.pieces.is_empty()

  var last = copy first
  for _ in 0..picture.rows {
    player.session.advance(tumble_beat)
    last = player.look()
  }

  expect last != first and player.session.next_timeout() is none
}

test "a crash includes the stack that's landed on, or that loses its floor" {
  expect screen_after("lpd", mansion: 8)
    .contains("CRASH! The marble pillar comes down, and £130 is smashed.")
  expect screen_after("lpdh", mansion: 8)
    .contains("CRASH! 10 pieces come down, and £1,025 is smashed.")
  expect screen_after("llkpdjpl", mansion: 134)
    .contains("CRASH! 5 pieces come down, and £235 is smashed.")
}

test "a crash counts a fallen prop at its deposit, which she's charged just once" {
  expect screen_after("lpbh", mansion: 16)
    .contains("CRASH! The prop comes down, and £40 is smashed.")

  text = screen_after("tltlhplllkpb", mansion: 84)
  expect text.contains("CRASH! 10 pieces come down, and £1,030 is smashed.")
  expect text.contains("Your profit is -£40.")
}

// ## Stacks

test "d puts her haul down, and says so" {
  text = screen_after("lpd", mansion: 68)
  expect text.starts_with("8:17 of 18:00  Haul 0/10 £0")
    and text.contains("You put down your haul.")

  refused = screen_after("d", mansion: 68)
  expect refused.starts_with("8:00") and refused.contains("You have no haul.")
}

test "w winches her haul down, and says so even when that stops a creak" {
  expect screen_after("lllkhhpl", mansion: 291).contains("CREAK! The staircase")
  eased = screen_after("lllkhhplw", mansion: 291)
  expect eased.starts_with("8:29 of 18:00  Haul 0/10") and not eased.contains("CREAK!")
  expect eased.contains("You winch your haul down by rope. The creaking stops.")
  expect screen_after("lllkhhplwljhghh", mansion: 291)
    .starts_with("8:39 of 18:00  Haul 0/10 £0  Props 3  Cart £55")

  put_down = screen_after("lllkhhpld", mansion: 291)
  expect put_down.starts_with("8:26")
  expect put_down.contains("CRASH! The staircase comes down, and £245 is smashed.")

  strained = screen_after("llllklllkhhhhpw", mansion: 129)
  expect strained.contains("You winch your haul down by rope.")
  expect strained.contains("CREAK! The staircase")
}

test "w is refused with no haul, and otherwise on the ground floor" {
  (keys, time, said) =
    each(("w", "8:00", "You have no haul."), ("lpw", "8:16", "There's nowhere lower than this."))

  text = screen_after(keys, mansion: 68)
  expect text.starts_with(time) and text.contains(said)
}

test "w is refused if she couldn't walk to where her haul would land" {
  var player = Player(38)
  expect player.press("llpllklllkhhhhhhp").starts_with("9:06")
  laden = player.day()
  expect laden.creaking().is_empty()

  text = player.press("w")
  expect text.contains("You couldn't get to your haul down there.") and player.day() == laden
  expect text.starts_with("9:06 of 18:00  Haul 9/10 £80") and laden.house.stacked().is_empty()

  in_reach = screen_after("llklllkhpw", mansion: 62)
  expect in_reach.starts_with("8:31") and in_reach.contains("You winch your haul down by rope.")
}

test "during a creak, w works even if she couldn't walk to her haul" {
  var player = Player(90)
  expect player.press("llpllklllkhhhhhhp").starts_with("9:06")
  laden = player.day()
  below = Spot { level: laden.spot.level - 1, bay: 1 }
  expect laden.creaking().size == 3
  expect not route.routes(laden.house, laden.spot, false).has(below)

  text = player.press("w")
  expect text.starts_with("9:10 of 18:00  Haul 0/10")
  expect player.day().house.room(below).stack == laden.haul
  expect text.contains("CRASH! 3 pieces come down, and £1,090 is smashed.")
}

test "g gathers a piece at a time, and the cart pays for each once" {
  for (keys, shown) in [
    ("", "8:58"),
    ("g", "Haul 9/10 £185"),
    ("g", "You gather the marble pillar from the stack."),
    ("gg", "You can't carry that as well. Take your haul to the cart."),
    ("gghlg", "Haul 5/10 £50"),
    ("gghlgg", "Haul 10/10 £80"),
    ("gghlggg", "There's no stack here."),
    ("gghlgggh", "9:06 of 18:00  Haul 0/10 £0  Props 3  Cart £265"),
  ] {
    expect screen_after("lpdlphdllphhd{keys}", mansion: 68).contains(shown)
  }
}

test "the stack in her room is described, and all else is still said" {
  text = screen_after("lllkhhplwljh", mansion: 291)
  expect text.contains("Stack: 1 piece, £55, weighs 5.") and text.count("#") == 1
  expect text.contains(" No. 291 ") and text.contains("Not tapped yet.")
  expect not screen_after("lllkhhplwlj", mansion: 291).contains("Stack:")
  expect screen_after("lpdlphdllphhd", mansion: 68).contains("Stack: 3 pieces, £265, weighs 19.")
}

test "a stack pins the ceiling that it lies on" {
  expect screen_after("llklpdhjl", mansion: 159).starts_with("8:27")
  text = screen_after("llklpdhjlp", mansion: 159)
  expect text.starts_with("8:27") and text.contains("It's pinned")
}

// ## Walking back

test "c walks her to the cart in the time that was shown, and loads her haul" {
  var player = Player(62)
  before = player.press("llklllkhp")
  expect player.day().spot.level == 2
  expect before.starts_with("8:27") and before.contains("Exit 24 min")

  text = player.press("c")
  expect player.day().spot == game.yard and player.day().ending is none
  expect text.starts_with("8:51 of 18:00  Haul 0/10")
  expect text.contains("You load £70 onto the cart.")
}

test "with no haul c says that she walks back, and at the cart it's refused" {
  (keys, said) = each(("c", "You walk back to the cart."), ("cc", "You're already at the cart."))
  text = screen_after("llklllkh{keys}", mansion: 62)
  expect text.starts_with("8:24") and text.contains(said)
}

test "c passes a stack and a prop, and leaves them there" {
  var player = Player(9)
  text = player.press("llpdblpc")
  expect text.starts_with("8:45") and text.contains("Props 2  Cart £30")

  passed = player.day().house.storeys[0][2]
  expect passed.upright == game.prop and passed.stack.sum(piece => piece.price) == 130
}

test "rubble slows c as it does the arrows" {
  var player = Player(58)
  expect player.press("llpl").starts_with("8:19")
  expect player.day().house.storeys[0][2].rubble == 12 and player.day().creaking().is_empty()

  text = player.press("c")
  expect text.starts_with("8:28") and text.contains("Cart £605")
}

test "c is refused when there's no way out" {
  var player = Player(204)
  expect player.press("llkph   ").contains("NO WAY OUT")
  cut_off = player.day()
  expect cut_off.creaking().is_empty()

  text = player.press("c")
  expect player.day() == cut_off and text.starts_with("8:25")
  expect text.contains("There's no way to the cart from here.")
}

test "a last step of c that's begun before dusk counts" {
  var player = Player(62)
  expect player.press("llklllkhp" + " ".repeat(550)).starts_with("17:37")

  text = player.press("c")
  expect text.starts_with("18:01") and text.contains("You drive off")
  expect text.contains("You load £70 onto the cart.") and text.contains("Your profit is £70.")
}

test "dusk catches her on the way, and then c does nothing" {
  var player = Player(62)
  text = player.press("llklllkhp" + " ".repeat(551) + "c")
  expect text.starts_with("18:00") and player.day().spot == Spot { level: 0, bay: 1 }
  expect text.contains("The crew hauls you out") and text.contains("Your profit is £0.")
  expect player.state.message == ""

  ended = copy player.state
  expect player.press("c") == text and player.state == ended
}

test "c does nothing while a dialog is open" {
  var player = Player(62)
  (text, day) = (player.press("llklllkhp"), player.day())
  expect text.starts_with("8:27")
  expect player.press(each("?c\r", "ecn")) == text and player.day() == day
}

test "c stops at a creak and says why, and holding it down doesn't spend the warning" {
  var player = Player(45)
  expect not player.press("lllllkhhhhp").contains("CREAK!")

  text = player.press("c")
  expect text.contains("A creak stops you on your way to the cart.") and text.contains("CREAK!")

  warned = player.day()
  expect player.press("c", pause: 500ms).contains("may have been held down")
  expect player.press("c".repeat(100), pause: 30ms).contains("CREAK!")
  expect player.day() == warned
  expect player.press("c").contains("The way to the cart leads into the dust.")

  // Nor does it help to hold it again, however slowly it repeats.
  for pause in [800ms, 500ms, 30ms, 350ms, 2100ms] {
    expect player.press("ccc", pause).starts_with("8:31")
    expect player.day() == warned
  }
}

test "c is refused when its first step is into the dust, though an arrow still goes there" {
  var player = Player(0)
  expect player.press("lllp").starts_with("8:18")
  warned = player.day()
  expect warned.creaking().size == 3 and warned.spot.bay == 3

  expect player.press("c").contains("The way to the cart leads into the dust.")
  expect player.day() == warned

  expect player.press("h").starts_with("8:20") and player.day().ending == :hurt
}

test "c takes a first step into faint dust" {
  var player = Player(3)
  (text, day) = (player.press("lllpc"), player.day())
  expect text.starts_with("8:20") and day.ending is none and day.spot == Spot { level: 0, bay: 2 }
  expect text.contains("CRASH! The panelled wall comes down, and £50 is smashed.")
}

test "c tells of a crash in its first step, though she walks on to the cart" {
  var player = Player(58)
  text = player.press("llpc")
  crash = screen_after("llph", mansion: 58).lines()[21]
  expect crash.starts_with("CRASH!") and text.contains(crash)
  expect text.contains("Cart £605") and not player.state.tumble.pieces.is_empty()
}

// ## Ending the day

// The lines of "End the day?", without its border.
fn question(text: Str) -> List<Text> {
  lines = text.lines()
  top = lines.find_where(line => line.contains("End the day?")) else panic("it isn't open")
  bottom = lines.find_where(line => line.contains("y yes   n no")) else panic("it has no keys")
  lines[top + 1..bottom].map(line => {
    var inside = ""
    for char in line.char_list()[16..64] { inside.push_char(char) }
    copy inside.trim()
  })
}

test "ending the day is confirmed, and then she can play again" {
  expect screen_after("le").contains("You aren't at the cart")
  expect screen_after("enl").contains("8:01")
  expect screen_after("ey").contains("You drive off")
  for (keys, number, time) in [("leyr", 7, "8:00"), ("leyn", 8, "8:00"), ("lrn", 7, "8:01")] {
    expect screen_after(keys).contains(" No. {number} ") and screen_after(keys).starts_with(time)
  }
}

test "ending the day says what's left in stacks, which earns nothing" {
  expect screen_after("lpdlphdllphhdhe", mansion: 68).contains("You'll leave £265 in stacks.")
  expect screen_after("lpdlphdllphhdgldhhe", mansion: 68).contains("You'll leave £265 in stacks.")
  expect screen_after("lpdlphdllphhdhey", mansion: 68).contains("Your profit is £0.")
  expect not screen_after("lpdge", mansion: 68).contains("in stacks")
  expect not screen_after("lpdlphdllphhdheyr", mansion: 68).contains("#")
}

test "ending the day gives the deposits that she'll lose, and then her profit" {
  expect question(screen_after("llpdblpce", mansion: 9)) == [
    "You'll drive off with what's on the cart.",
    "You'll leave £130 in stacks.",
    "You'll lose £40 for props.",
    "Your profit will be -£10.",
  ]
  expect screen_after("llpdblpcey", mansion: 9).contains("Your profit is -£10.")

  expect question(screen_after("llpdblpcle", mansion: 9)).last() == "Your profit will be -£25."
  expect screen_after("llpdblpcley", mansion: 9).contains("Your profit is -£25.")

  expect question(screen_after("llklllkhpce", mansion: 62))
    == ["You'll drive off with what's on the cart.", "Your profit will be £70."]
  expect screen_after("llklllkhpcey", mansion: 62).contains("Your profit is £70.")
}

test "a prop that has fallen is among the deposits that she'll lose" {
  expect question(screen_after("lpbhe", mansion: 16)).has("You'll lose £40 for props.")
}

test "at any point in any day, the profit that's asked about is the one that y gives" (
  number: u32,
) {
  keys = "llllhkjpppbbdwgcc".char_list()
  var player = Player(number), rng = random.new(number)
  for _ in 0..30 {
    _ = player.press("{keys[rng.below(keys.size)]}")
    if player.day().ending is not none { return }

    var leaver = Player { state: player.state, session: ui.Session.new((80, 24)) }
    asked = question(leaver.press("e"))
    reckoned = leaver.press("y")
    profit = pounds(leaver.day().profit())
    expect asked.last() == "Your profit will be {profit}."
    expect reckoned.contains("Your profit is {profit}.")

    deposits = "{pounds(40 * (3 - leaver.day().props))} for props."
    expect asked.any(line => line.contains("for props")) == (leaver.day().props < 3)
    expect asked.has("You'll lose {deposits}") == reckoned.contains(deposits)
  }
}

test "the reckoning shows the cart, the forfeit, the deposits and what's left" {
  // She sells a wall for £60, and leaves a prop in the next bay.
  expect screen_after("lphllb").contains("Props 2  Cart £60")
  expect screen_after("lphllbey")
    .contains("Cart £60, less half (£30), less £40 for props. Your profit is -£10.")
  expect screen_after("lphllbhhey").contains("Cart £60, less £40 for props. Your profit is £20.")
}

test "ending the day under a creak takes no time, and still brings the collapse down" {
  text = screen_after("lllpey", mansion: 0)
  expect text.starts_with("8:18")
  expect text.contains("CRASH! 5 pieces come down, and £210 is smashed.")
  expect text.contains("You're dug out, and the doctor takes his fee.")
  expect text.contains("Cart £0. Your profit is £0.")
}

test "the day begins with the rival's profit, and is judged against it" {
  target = pounds(App.new(7).rival_profit)
  expect screen_after("").contains("there's {target} in this house")
  expect screen_after("ey")
    .contains("would have made {target} more. You saved 0 of the 3 gold pieces.")
}

// ## Quitting

test "before the first turn, q quits from a dialog too" {
  var player = Player()
  _ = player.send(each("?q", "eq"))
  expect player.session.has_quit()
}

test "q asks before it throws a day away, and only y, n and Escape answer" {
  var player = Player(62)
  playing = player.press("llklllkhpc")
  expect playing.starts_with("8:51") and playing.contains("Cart £70")

  before = copy player.state
  asking = player.press(each("q", "?q", "eq"))
  expect not player.session.has_quit()
  for line in ["Quit?", "This day won't be saved.", "y yes   n no"] { expect asking.contains(line) }
  expect not asking.contains("End the day?") and not asking.contains("Press Enter to play.")
  expect player.press("qlce?r \r\t") == asking and not player.session.has_quit()

  expect player.press(each("n", "\x1b")) == playing and player.state == before
  _ = player.press("qy")
  expect player.session.has_quit()
}

test "q asks only from the day's first turn until it's over" {
  (keys, asks) = each(
    ("", false),
    ("h", false),
    ("llklllkhpcey", false),
    ("llklllkhpcey?", false),
    ("teyr", false),
    ("teyn", false),
    ("t", true),
    ("l", true),
    (" ", true),
  )

  var player = Player(62)
  text = player.press("{keys}q")
  expect player.session.has_quit() == not asks and text.contains("Quit?") == asks
}

test "q quits at once while the terminal is too small, whatever was open" {
  var player = Player(62)
  _ = player.press(each("l", "l?", "le", "lq"))
  player.session.resize(each((79, 24), (80, 23)))
  expect player.press("y").contains("at least 80 by 24")
  expect not player.session.has_quit()
  _ = player.press("q")
  expect player.session.has_quit()
}

// This draws from the keys that each screen listens for, so it covers any that's added later.
test "no key throws away a day that's under way, but a y that answers Quit?" (number: u32) {
  var player = Player(number), rng = random.new(number)
  var text = player.look()
  for _ in 0..100 {
    (day, events) = (player.day(), player.session.active_events())
    event = copy events[rng.below(events.size)]
    player.session.advance(3s)
    player.session.send_event(event)
    was_asked = text.contains("This day won't be saved.")
    text = player.look()

    if day != Game.new(day.house) and day.ending is none {
      expect player.session.has_quit() == (was_asked and event == :key(:char('y'), :plain))
      expect player.day().minutes >= day.minutes
    }

    if was_asked { expect player.day() == day }
    if player.session.has_quit() { return }
  }
}

# Before the Wrecking Ball

Before the Wrecking Ball is a turn-based puzzle game for the terminal. You're a salvager, and you
have from 8:00 until the wrecking crew comes at 18:00 to take beams, stairs and stained glass from a
condemned mansion. The three gold pieces, marked `£`, are worth most, and two of them are holding up
the stairs. Whatever you remove shifts its load onto what's left, so the puzzle is to choose an
order that doesn't bring the house down on you. Your aim is to make more profit than your rival,
Careful Hob, would make in the same mansion.

You need a UTF-8 terminal of at least 80 by 24, with 16 colours, 256, true colour or `NO_COLOR`.
Build the game and start it like this:

    stet build
    tmp/main                 # a random mansion
    tmp/main --mansion 30    # the same one each time

## A first day

Start mansion 30 as above, and type these keys. Each `l` is a step to the right.

| Keys | What you do | What the screen says |
|-|-|-|
| Enter | You close the help. | Careful Hob says there's £615 in this house, and no more. Prove him wrong. |
| `llt` | You walk to a gold pillar, and tap it. | Here: marble pillar, £675, weighs 9. It carries 55, and can take 71. |
| `p` | You pry it out, which overloads two other pieces. | The marble pillar comes free. CREAK! 2 pieces marked ! will break after your move, unless eased. |
| `b` | You use your one move to set a prop in its place. | The creaking stops. Here: prop. It carries 47, and can take 55. |
| `c` | You walk back to the cart, and it's 8:30. | You load £675 onto the cart. |
| `ey` | You end the day, and leave the prop behind. | Cart £675, less £40 for props. Your profit is £635. You beat Careful Hob by £20. You saved 1 of the 3 gold pieces. |

Then `r` starts the same mansion again, `n` goes on to the next one, and `q` quits.

## Playing

You start at your cart, on the left. Walk into the house, tap pieces to learn what they carry, and
pry out those that the house can spare. You can haul a weight of 10, and you're paid when you bring
it to the cart. Time passes only when you act, and "Exit", at the top of the screen, says how many
minutes you are from the cart. End the day there before dusk. If you're hit, or you're indoors when
the day ends, you lose your haul and half of the cart.

An upright is a wall, a window, a pillar, a staircase or a prop. A ceiling is a beam or a roof, and
a beam is also the floor of the room above it.

| Key | Action | Minutes |
|-|-|-|
| Arrows, or `h` `j` `k` `l` | Walk, or take a staircase | 1, or 3 on stairs. Twice that with a haul |
| `c` | Walk back to the cart, by the way that "Exit" measures | Those of its steps |
| `t` | Tap the upright beside you, and the timbers around you | 4 |
| `p` | Pry out the upright beside you, or else the ceiling | 15, or 5 for a prop |
| `b` | Brace an empty bay with one of your three props | 5 |
| `d` | Put your whole haul down, on this room's stack | 1 |
| `w` | Winch your whole haul down, onto the stack on the first floor that's left below you | 4 |
| `g` | Gather the dearest piece that you can carry from this room's stack | 1 |
| Space | Wait | 1 |
| `e` | End the day. It asks first, and gives any lost deposits and what your profit will be | |
| `?` | Show the help | |
| `q` | Quit. Nothing is saved, so during a day it asks first. Ctrl-C doesn't | |

- **Tap first.** `↓48` is what an upright carries, and the `+15` over it is how much more it can
  take. A number on a beam is what that beam can spare. A `free` upright holds nothing up. Once
  you've tapped a piece, `?` marks the tapped pieces that prying it would overload, and the forecast
  says if it would also load untapped ones.
- **Loads shift.** A ceiling passes its load along to the nearest upright that bears weight. You,
  your haul, the stacks and any rubble count too.
- **Heed the creak.** An overloaded piece shows `!`, and you have one move to prop it, step off it
  or get out of the rooms marked `:   :`. What falls is smashed, and may overload the floor below.
- **Read the dust.** `:   :` is where your next move could get you hurt. The faint dust `.   .` is
  where the collapse will spread: you'd be hurt if you went there next and then only waited. In a
  room with neither, you can wait until the creaking stops. The marks suppose that you wait, so a
  prop, a pry or a winch can change them, and they don't promise that a safe room is in reach.
- **Walk back with `c`.** It takes the steps that the arrows would, and gathers nothing on the way.
  It stops if a crash cuts you off, and as soon as a step leaves something creaking, even if the
  next would have eased it. If you press it during a creak, its first step is your one move. It's
  refused if that step would enter `:   :`, but not for faint dust. The arrows take you into either.
- **Let go of the key.** During a creak, a key that may still be held down is ignored, so you may
  have to press the same one twice. That's told only by its timing. So a held key still spends the
  warning if your keyboard waits 2 s or more before it repeats, or 300 ms or more between repeats,
  or if you press the key again after the creak and then hold it.
- **Borrow support.** Pry a pillar and set a prop in its place as your next move. A prop takes only
  55, so you may have to lighten the floors above first. Each one left behind costs £40.
- **Mind your stacks.** A room with a stack shows `#`. It weighs on its floor and pins it, so
  putting a haul down eases nothing until you walk away, and winching can ease a creak or start one.
  A stack is smashed whole if its floor goes or a piece comes down in its room. One that's left at
  the end of the day earns nothing. `w` is refused if you couldn't walk to where the haul would
  land, except during a creak, when shedding the weight may save you.

## What's proved

Stet's prover checks that the statements below hold in every mansion, whatever you do. A move here
is one turn, and each step that `c` takes is a move of its own.

**The house**
- Every standing piece has a chain of support to the ground.
- The loads that reach the ground add up to the weight of the pieces, the stacks, the rubble and the
  salvager with what she carries. No turn changes the total weight of those and the cart.
- Each piece carries just its share: a ceiling passes its own weight and all that's on it, you
  included, to the nearest bearing upright, or half to each of two, and loads the ceilings on the
  way. A piece creaks just when that's more than its strength.
- Nothing creaks in an untouched mansion, wherever you stand with any haul and three props.

**A collapse**
- A piece that wasn't creaking before your move, or that your move eased, stays up for as long as
  it has something to rest on, unless you pry it. If nothing was creaking, or you eased all that
  was, nothing falls and you aren't hurt.
- A creaking piece that's still overloaded after your move comes down.
- What falls lands straight below, on the first floor that's left, as rubble of the same weight.
- You're hurt if your floor goes or a piece comes down in your room, and never otherwise.
- No move hurts you, not even a pry or a winch, if it leaves you in a room that had no `:   :`. That
  looks one move ahead. There's no dust of either kind without a creak, and no room has both.
- If a step or a wait during a creak leaves you in a room that had neither kind of dust, no amount
  of waiting there hurts you.
- If a step or a wait leaves you in a room that had faint dust, and you then only wait, you're hit
  unless dusk comes first.
- When you're given a forecast for prying a tapped piece, it comes true for that move. If it
  foretells a collapse, something falls. Otherwise nothing falls yet, and it marks just the tapped
  pieces that will creak. After "overload nothing", no piece will creak, tapped or not.
- No key is ignored as held down unless something is creaking.
- There's no luck: neither a turn nor the building of a mansion from its number can reach the
  system's random numbers, its clock or anything else outside the game.

**Stacks**
- Until the day ends, you can put down any haul, and gather whenever a piece of your room's stack
  fits. You can winch a haul from an upper floor just when something is creaking, or the game finds
  a way for you to walk to where it would land. Finding that way is only tested.
- Putting down adds your whole haul to your room's stack, and winching adds it to the one on the
  first floor that's left below you. Gathering takes one piece: the dearest that fits, and the
  lighter of two at one price. You keep your props, and no move changes any other stack.
- Putting down and gathering change no piece's load.
- If a stack's floor goes or a piece comes down in its room, all of it becomes rubble, even in the
  turn that put it there. Otherwise a collapse leaves it just as it was.

**Walking back**
- `c` leaves the game just as some run of arrow keys would, with the same minutes and money. If it's
  refused or ignored, the game stays as it was.
- It follows the way that "Exit" measures. It stops short only if something is creaking, the game
  finds no way out any more, or the day is over.
- None of its steps gets you hurt, however you press or hold it.
- If nothing was creaking, nothing falls, however far you walk. During a creak, only the first step
  can bring anything down.

**The day**
- Until the day ends, you can always wait, leave, step onto a floor beside you that isn't a roof,
  take a staircase, and set a prop that you have in an empty bay with a ceiling. Only a step moves
  you, unless you fall. A pry is refused only if its piece is too heavy or something would float.
- Between them, your haul, the stacks and the cart gain a piece only when you pry it out of the
  house, and lose one only when a stack is smashed. Your haul never weighs more than the limit. The
  cart changes only when you're at it, and then takes all that you brought.
- Your profit is what's on the cart, or after a bad ending half of it rounded up, less a deposit
  for each prop that you don't have.
- Unless you're hurt, the day ends just when you leave or dusk comes, and ends well just when
  you're at the cart then.

These are proved of the game's state, and say nothing of a call that panics. They take as given the
table of weights, the game's constants, and the few lines that look up a room's pieces and floor.

## What's only tested

The rest is tested on chosen and random cases, so a mistake could still hide in it.

- Tests check which piece a pry takes, how many minutes each action takes, when a tap is refused and
  what it reveals. They also check that a tapped piece gets a forecast, and that you never have more
  than three props.
- They check that the screen draws the creaks, both kinds of dust, the forecast, the sums that the
  game works out, a `£` on each gold piece and a `#` on each stack. They check that a hollow upright
  looks like any other until you tap it or the ceiling over it, and that no character in the picture
  has its background's colour, at any hour, with 16 colours, 256 or true colour.
- The game's words are only tested. That includes when a forecast adds that untapped pieces may be
  overloaded too, when you're told that you can stand where you are, what's said of stacks, and
  which reason a refusal gives. Tests also check that a crash names just the sum that it cost you,
  and that "End the day?" gives the profit that you then get.
- Tests check where both kinds of dust fall beyond the rooms that your next move can reach, that
  `:   :` leaves safe rooms clear, and that the faint dust still holds after you put down or gather.
- They check what each key does, when `q` asks, and that a held key stops at a creak, within the
  limits given above.
- They check that `c` ends at the cart, when it's refused, and that it stops even at a creak that
  its next step would have eased.
- The layout of a mansion, the way out and the rival are only tested.

On random ruins, the tests also compare the game with slow, plain models of the loads, of what a
collapse spares and smashes, of where each key leaves your pieces, of which rooms you can winch from
and of the faint dust. They compare the walk back with such a model in random mansions. That a new
mansion is fully supported is checked each time one is built.

To run the proofs and the tests, use `stet prove --thorough` and `stet test --thorough --scripts`.

## The code

| In src/ | What it has |
|-|-|
| piece, house, collapse, loads | The structure: what holds what up, what it carries and what falls |
| shares | Which piece carries what, as the claims state it |
| mansion | The generator |
| action, stepping, route | What the salvager can do, where a step leads, and the way between two rooms |
| game | The state of a day, the order of a turn, and when a move is allowed |
| work, stacks, answer, money | The parts of game: her actions, her stacks, the house's answer and her profit. Each ends with the claims on its rules |
| walk | The walk back to the cart, a turn at a time |
| forecast, crash, rival | What can be worked out from a game: what would fall, what fell, and the profit to beat |
| waiting | What comes of waiting out a collapse, as the claims state it |
| app, view, picture, words, main | The interface |
| sketch.tests, moves.tests, player.tests | The tests' helpers, which draw a house, play it by actions and play it by keys |

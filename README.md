# Before the Wrecking Ball

A turn-based game for the terminal. The wrecking crew comes at 18:00, and you have the day to
salvage beams, stairs and stained glass from a condemned mansion. The three gold pieces, marked
`£`, are worth most, and two of them are holding up the stairs. Each mansion has a rival's profit to
beat.

    stet build
    tmp/main                 # a random mansion
    tmp/main --mansion 7     # the same one each time

It needs a UTF-8 terminal of at least 80 by 24, with 16 colours, 256, true colour or `NO_COLOR`.

## Playing

| Key | Action | Minutes |
|-|-|-|
| Arrows, or `h` `j` `k` `l` | Walk, or take a staircase | 1, or 3 on stairs. Twice that with a haul |
| `c` | Walk back to the cart, by the way that "Exit" measures | Those of its steps |
| `t` | Tap the upright beside you, and the timbers around you | 4 |
| `p` | Pry out the upright beside you, or else the ceiling | 15, or 5 for a prop |
| `b` | Brace an empty bay with one of your three props | 5 |
| `d` | Put your whole haul down, on this room's stack | 1 |
| `w` | Winch your whole haul down, onto the stack on the first floor that's left below you | 4 |
| `g` | Gather the dearest piece that you can carry from this room's stack | 1 |
| Space | Wait | 1 |
| `e` | End the day. It asks first, and gives any lost deposits and what your profit will be | |
| `?` | Show the help | |
| `q` | Quit. Nothing is saved, so during a day it asks first. Ctrl-C doesn't | |

You can haul a weight of 10, and you're paid when you bring it to the cart.

- **Tap first.** `↓48` is what an upright carries, and the `+15` over it is how much more it can
  take. A number on a beam is what that beam can spare. A `free` upright holds nothing up. Once
  you've tapped a piece, `?` marks the tapped pieces that prying it would overload, and the forecast
  says if it would also load untapped ones.
- **Loads shift.** A ceiling passes its load along to the nearest upright that bears weight. You,
  your haul, the stacks and any rubble count too.
- **Heed the creak.** An overloaded piece shows `!`, and you have one move to prop it, step off it
  or get out of the rooms marked `:   :`. What falls is smashed, and may overload the floor below.
- **Read the dust.** `:   :` is where your next move could get you hurt. The faint dust `.   .` is
  where the collapse will spread: you'd be hurt if you went there next and then only waited. In a
  room with neither, you can wait until the creaking stops. The marks suppose that you wait, so a
  prop, a pry or a winch can change them, and they don't promise that a safe room is in reach.
- **Walk back with `c`.** It takes the steps that the arrows would, and gathers nothing on the way.
  It stops as soon as a step leaves something creaking, so that you get your warning, or if a crash
  cuts you off. If you press it during a creak, its first step is your one move. It's refused if
  that step would enter `:   :`, but not for faint dust. The arrows still take you into either.
- **Let go of the key.** During a creak, a key that may still be held down is ignored, so you may
  have to press the same one twice. That's told only by its timing. So a held key still spends the
  warning if your keyboard waits 2 s or more before it repeats, or 300 ms or more between repeats,
  or if you press the key again after the creak and then hold it.
- **Borrow support.** Pry a pillar and set a prop in its place as your next move. A prop takes only
  55, so you may have to lighten the floors above first. Each one left behind costs £40.
- **Mind your stacks.** A room with a stack shows `#`. It weighs on its floor and pins it, so
  putting a haul down eases nothing until you walk away, and winching can ease a creak or start one.
  A stack is smashed whole if its floor goes or a piece comes down in its room. One that's left at
  the end of the day earns nothing. `w` is refused if you couldn't walk to where the haul would
  land, except during a creak, when shedding the weight may save you.

If you're hit, or indoors at dusk, you lose your haul and half of the cart.

## What's proved

A move here is one turn. Each step that `c` takes is a move of its own.

**The house**
- Every standing piece has a chain of support to the ground.
- The loads that reach the ground add up to the weight of the pieces, the stacks, the rubble and the
  salvager with what she carries. No turn changes the total weight of those and the cart.
- Each piece carries just its share: a ceiling passes its own weight and all that's on it, you
  included, to the nearest bearing upright, or half to each of two, and loads the ceilings on the
  way. A piece creaks just when that's more than its strength.
- Nothing creaks in an untouched mansion, wherever you stand with any haul and three props.

**A collapse**
- A piece that wasn't creaking before your move, or that your move eased, stays up for as long as
  it has something to rest on, unless you pry it. If nothing was creaking, or you eased all that
  was, nothing falls and you aren't hurt.
- A creaking piece that's still overloaded after your move comes down.
- What falls lands straight below, on the first floor that's left, as rubble of the same weight.
- You're hurt if your floor goes or a piece comes down in your room, and never otherwise.
- No move hurts you, not even a pry or a winch, if it leaves you in a room that had no `:   :`. That
  looks one move ahead. There's no dust of either kind without a creak, and no room has both.
- If a step or a wait during a creak leaves you in a room that had neither kind of dust, no amount
  of waiting there hurts you.
- If a step or a wait leaves you in a room that had faint dust, and you then only wait, you're hit
  unless dusk comes first.
- When you're given a forecast for prying a tapped piece, it comes true for that move. If it
  foretells a collapse, something falls. Otherwise nothing falls yet, and it marks just the tapped
  pieces that will creak. After "overload nothing", no piece will creak, tapped or not.
- No key is ignored as held down unless something is creaking.
- There's no luck: neither a turn nor the building of a mansion from its number can reach the
  system's random numbers, its clock or anything else outside the game.

**Stacks**
- Until the day ends, you can put down any haul, and gather whenever a piece of your room's stack
  fits. You can winch a haul from an upper floor just when something is creaking, or the game finds
  a way for you to walk to where it would land. Finding that way is only tested.
- Putting down adds your whole haul to your room's stack, and winching adds it to the one on the
  first floor that's left below you. Gathering takes one piece: the dearest that fits, and the
  lighter of two at one price. You keep your props, and no move changes any other stack.
- Putting down and gathering change no piece's load.
- If a stack's floor goes or a piece comes down in its room, all of it becomes rubble, even in the
  turn that put it there. Otherwise a collapse leaves it just as it was.

**Walking back**
- `c` leaves the game just as some run of arrow keys would, with the same minutes and money. If it's
  refused or ignored, the game stays as it was.
- It follows the way that "Exit" measures. It stops short only if something is creaking, the game
  finds no way out any more, or the day is over.
- None of its steps gets you hurt, however you press or hold it.
- If nothing was creaking, nothing falls, however far you walk. During a creak, only the first step
  can bring anything down.

**The day**
- Until the day ends, you can always wait, leave, step onto a floor beside you that isn't a roof,
  take a staircase, and set a prop that you have in an empty bay with a ceiling. Only a step moves
  you, unless you fall. A pry is refused only if its piece is too heavy or something would float.
- Between them, your haul, the stacks and the cart gain a piece only when you pry it out of the
  house, and lose one only when a stack is smashed. Your haul never weighs more than the limit. The
  cart changes only when you're at it, and then takes all that you brought.
- Your profit is what's on the cart, or after a bad ending half of it rounded up, less a deposit
  for each prop that you don't have.
- Unless you're hurt, the day ends just when you leave or dusk comes, and ends well just when
  you're at the cart then.

These are proved of the game's state, and say nothing of a call that panics. They take as given the
table of weights, the game's constants, and the few lines that look up a room's pieces and floor.

## What's only tested

- Which piece a pry takes, how many minutes each action takes, when a tap is refused and what it
  reveals. Also that a tapped piece gets a forecast, and that you never have more than three props.
- The screen: that it draws the creaks, both kinds of dust, the forecast, the sums that the game
  works out, a `£` on each gold piece and a `#` on each stack, and that a hollow upright looks like
  any other until you tap it or the ceiling over it. Also that no character in the picture has its
  background's colour, at any hour, with 16 colours, 256 or true colour.
- The words: when a forecast adds that untapped pieces may be overloaded too, when you're told that
  you can stand where you are, what's said of stacks, which reason a refusal gives, that a crash
  names just the sum that it cost you, and that "End the day?" gives the profit that you then get.
- Where both kinds of dust fall beyond the rooms that your next move can reach, and that `:   :`
  leaves safe rooms clear. Also that the faint dust still holds after you put down or gather.
- The keys, when `q` asks, and that a held key stops at a creak, within the limits given above.
- The layout of a mansion, the way out and the rival.
- That `c` ends at the cart, when it's refused, and that it stops even at a creak that its next step
  would have eased.

The loads, with the salvager on each floor, what a collapse spares and smashes, where each key
leaves your pieces, which rooms you can winch from and the faint dust in every room are also
compared with slow models on random ruins, and the walk back with one in random mansions. That a new
mansion is fully supported is checked each time one is built.

## The code

| In src/ | What it has |
|-|-|
| piece, house, collapse, loads | The structure: what holds what up, what it carries and what falls |
| shares | Which piece carries what, as the claims state it |
| mansion | The generator |
| action, stepping | What the salvager can do, and where a step leads |
| game | The state of a day, and the order of a turn |
| work, stacks, answer, money | The parts of game: her actions, her stacks, the house's answer and her profit |
| walk | The walk back to the cart, a turn at a time |
| route, forecast, crash, rival | What can be worked out from a game |
| waiting | What comes of waiting out a collapse, as the claims state it |
| app, view, picture, words, main | The interface |

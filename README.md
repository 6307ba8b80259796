# Before the Wrecking Ball

A turn-based game for the terminal. The wrecking crew comes at 18:00, and you have the day to
salvage beams, stairs and stained glass from a condemned mansion. The three gold pieces are worth
most, and two of them are holding up the stairs. Each mansion has a rival's profit to beat.

    stet build
    tmp/main                 # a random mansion
    tmp/main --mansion 7     # the same one each time

It needs a UTF-8 terminal of at least 80 by 24.

## Playing

| Key | Action | Minutes |
|-|-|-|
| Arrows, or `h` `j` `k` `l` | Walk, or take a staircase | 1, or 3 on stairs. Twice that with a haul |
| `t` | Tap the upright beside you, and the timbers around you | 4 |
| `p` | Pry out the upright beside you, or else the ceiling | 15, or 5 for a prop |
| `b` | Brace an empty bay with one of your three props | 5 |
| Space | Wait | 1 |
| `e`, `?`, `q` | End the day, show the help, quit | |

You can haul a weight of 10, and you're paid when you bring it to the cart.

- **Tap first.** `↓48` is what an upright carries, and the `+15` over it is how much more it can
  take. A number on a beam is what that beam can spare. A `free` upright holds nothing up. Once
  you've tapped a piece, `?` marks the tapped pieces that prying it would overload.
- **Loads shift.** A ceiling passes its load along to the nearest upright that bears weight. You,
  your haul and any rubble count too.
- **Heed the creak.** An overloaded piece shows `!`, and you have one move to prop it, step off it
  or get out of the rooms marked `:   :`. What falls is smashed, and may overload the floor below.
- **Borrow support.** Pry a pillar and set a prop in its place as your next move. A prop takes only
  55, so you may have to lighten the floors above first. Each one left behind costs £40.

If you're hit, or indoors at dusk, you lose your haul and half of the cart.

## What's proved

- Every standing piece has a chain of support to the ground.
- The loads that reach the ground add up to the weight of the pieces, the rubble and the salvager
  with what she carries. A collapse turns pieces into rubble of the same total weight.
- A piece that wasn't creaking before your move stays up for as long as it has something to rest
  on, unless you pry it. In a turn that begins with no creak, nothing falls and you aren't hurt.
- A creaking piece that's still overloaded after your move comes down.
- A turn draws no random number from the system, and nor does building a mansion from its number.
- Your haul and cart gain a piece only when you pry it out of the house, and the cart changes only
  when you're at it.

## What's only tested

Which upright gets which share of a load, and which pieces a collapse spares, are compared with
slow models on random ruins. Also only tested are where rubble lands, who is hit, the clock, the sums
of money, the forecasts, the rival, the screen and its warnings, and that an untouched mansion bears
you anywhere with a full haul. That a new mansion is fully supported is checked each time one is
built.

## The code

| In src/ | What it has |
|-|-|
| piece, house, collapse, loads | The structure: what holds what up, what it carries and what falls |
| mansion | The generator |
| game | The rules of a turn |
| route, forecast, rival | What can be worked out from a game |
| app, view, picture, words, main | The interface |

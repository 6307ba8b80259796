# Notes

## Open questions
None.

## Rules that must always hold
1. Nothing floats: every standing piece has a chain of support to the ground.
2. No weight is lost or made up: the loads that reach the ground add up to the weight of the
   pieces, the stacks, the rubble and the salvager with all that she carries.
3. I always get a warning, whichever key I press: a piece breaks only if it was creaking before my
   move, and nothing falls, and I'm never hurt, in a turn that began with no creak.
4. A creak is no bluff: a creaking piece that's still overloaded after my move breaks. One that I
   eased in time doesn't.
5. There's no luck in a collapse: the same house and the same moves give the same day.
6. I'm paid once for each piece that I bring to the cart, and for nothing else.
7. I can trust the dust: whatever my move is, it doesn't hurt me if it leaves me in a room that had
   no `:   :`.
8. An untouched mansion bears me anywhere, with a full haul and my props.
9. If a step or a wait during a creak leaves me in a room that had neither `:   :` nor `.   .`, I
   can wait there until the creaking stops, and I'm not hurt.
10. Faint dust is no bluff: if I step into `.   .` and only wait, I'm hurt, unless dusk comes first.
11. Each piece that I pry is in just one place: my haul, one stack, the cart or the rubble.
12. A stack stays as I left it, unless I add to it or gather from it, or a collapse hits its room.
    Then it's smashed whole.
13. `c` saves me keys and nothing else: any day that I play with it, I could have played with the
    arrows, for the same minutes and the same money.
14. Whatever colours my terminal has, I can see every standing piece all day.
15. `c` never gets me hurt.
16. The profit that "End the day?" gives is just what `y` gives me.

## Other rules
- Every action is one turn, however many minutes it takes. A refused action isn't a turn.
- An action that's begun before dusk is finished, so a last step to the cart still counts.
- `c` walks the way that "Exit" measures, and each step is an ordinary turn. She stops short only if
  a step leaves something creaking, cuts her off or ends the day. She stops at a creak even where
  the next step would have eased it.
- `c` is refused at the cart, when there's no way out, and otherwise when its first step would enter
  a room marked `:   :`, even if that step would ease the creak. Faint dust doesn't refuse it.
- During a creak, the first step of `c` is her one move. If that step brings a crash, the crash is
  told in place of her arrival.
- A creak doesn't promise that she has a way to escape.
- Prying the only support of something is refused as "pinned", since that would fall with no
  warning. It stays pinned until a prop or another piece shares the job.
- A bad ending costs the haul and half of the cart. She keeps the odd pound, and any lost deposits
  come out of her half.
- Ending the day away from the cart counts as being indoors at dusk. There's no jumping down, so
  that's all that's left to someone who has lost her stairs.
- She's hit if anything lands in her room, even an upright that breaks beside her, or if her floor
  goes. Pieces fall straight down.
- Between two uprights that are equally near, a load is halved, and the left one gets the odd unit.
- A ceiling with a bearing upright right under it is never overloaded. A hollow upright never takes
  weight, whatever else is removed.
- Rubble adds a minute to a step for each 4 of its weight. It can't be cleared, so it pins the
  ceiling that it lies on. Roofs can't be walked on.
- A stack weighs on its floor and pins it, as rubble does, but slows no step and blocks no prop. It
  holds any number of pieces. Putting down and gathering change no load until she walks away.
- A winched haul goes to the first floor that's left below her own. Lowering it smashes nothing.
- A winch is refused with no haul, on the ground floor, and otherwise if nothing creaks and she
  couldn't walk from her room to the one where the haul would land. During a creak it goes there
  whether or not she can reach it.
- Gathering takes the dearest piece that fits, and the lighter of two at one price.
- A stack is hit just when she would be, even in the turn that put it there. It becomes rubble of
  the same weight. The crash adds its prices to the sum, but counts only pieces that were standing.
- A stack that's left at the end earns nothing and costs nothing. "End the day?" gives their sum.
- After that, "End the day?" gives the deposits for all the props that she doesn't have, standing or
  fallen, if there are any. It always ends with her profit.
- Putting down, winching and gathering each say what they did, even a winch that stops the creaking.
  A crash in that turn is told instead, as it is after any other action.
- Each room with a stack shows one `#`, which nothing in the picture hides and which hides no other
  mark. The stack in her own room is described on the strip of ground under the house.
- A tapped piece's numbers stay up to date for the rest of the day. Creaks and dust show whether or
  not she has tapped, and so does "pinned" once she tries the pry.
- A tapped ceiling has a number only if no bearing upright is under it. That's a fair clue that an
  untapped upright there is hollow.
- The dust `:   :` falls in each room that would be hit if all that's creaking broke. It also falls
  in her own room if prying there would bring the collapse down on her.
- While something creaks, the faint dust `.   .` falls in each other room that she could stand in,
  if she'd be hurt supposing that her next move put her there, with her haul and props, and that
  she then only waited. Dusk plays no part in that, nor whether she can get there. Both marks are
  worked out afresh after each turn.
- Where a pry would bring the collapse down on her and one wait wouldn't, the screen says so. It
  says that she can stand there only if she could wait out the whole collapse, dusk or no dusk, and
  otherwise that the collapse will spread there.
- During a creak, the forecast of a tapped piece says just that the pry wouldn't stop the collapse,
  unless it would ease all that's creaking, tapped or not. Only then are pieces marked `?`.
- A forecast that marks pieces adds "and perhaps untapped ones too" just when the pry would add to
  the load on an untapped piece. It never tells whether that piece would creak.
- A key that's held down stops at the warning. While something creaks, the key that took the last
  turn is ignored if it comes again within 2 s, and then for as long as it keeps coming within
  300 ms. The screen says so. Any other move is taken at once, and no creak asks for an extra key.
  `c` counts as a key of its own, whichever way its steps go.
- A prop that falls loses its deposit, and the crash counts it at that. So profit can be negative.
- A gold piece carries its `£` for as long as it stands, and nothing hides it. No other has one.
- No character in the picture has its background's colour. Where 16 or 256 colours would make the
  two the same, it's drawn in white, or in black on white.
- The rival knows every load, sets no props, makes no stacks and never lets anything creak.
- Nothing is saved. From the day's first turn until it's over, `q` asks "Quit?", in place of the
  help or "End the day?" if one is open. `y` quits, `n` or Escape goes back to the game, and other
  keys do nothing. At any other time, or while the terminal is too small, `q` quits at once. Ctrl-C
  always does.

# Notes

## Open questions
None.

## Rules that must always hold
1. Nothing floats: every standing piece has a chain of support to the ground.
2. No weight is lost or made up: the loads that reach the ground add up to the weight of the
   pieces, the stacks, the rubble and the salvager with all that she carries.
3. I always get a warning, whichever key I press: a piece breaks only if it was creaking before my
   move, and nothing falls, and I'm never hurt, in a turn that began with no creak.
4. A creak is no bluff: a creaking piece that's still overloaded after my move breaks. One that I
   eased in time doesn't.
5. There's no luck in a collapse: the same house and the same moves give the same day.
6. I'm paid once for each piece that I bring to the cart, and for nothing else.
7. I can trust the dust: whatever my move is, it doesn't hurt me if it leaves me in a room that had
   no `:   :`.
8. An untouched mansion bears me anywhere, with a full haul and my props.
9. If a step or a wait during a creak leaves me in a room that had neither `:   :` nor `.   .`, I
   can wait there until the creaking stops, and I'm not hurt.
10. Faint dust is no bluff: if I step into `.   .` and only wait, I'm hurt, unless dusk comes first.
11. Each piece that I pry is in just one place: my haul, one stack, the cart or the rubble.
12. A stack stays as I left it, unless I add to it or gather from it, or a collapse hits its room.
    Then it's smashed whole.
13. `c` saves me keys and nothing else: any day that I play with it, I could have played with the
    arrows, for the same minutes and the same money.
14. Whatever colours my terminal has, I can see every standing piece all day.
15. `c` never gets me hurt.
16. The profit that "End the day?" gives is just what `y` gives me.

## Other rules
- Every action is one turn, however many minutes it takes, and a refused one isn't a turn. One
  that's begun before dusk is finished, so a last step to the cart still counts.
- She can't walk on a roof or jump down. If she loses her stairs, she can only end the day indoors.
- Prying the only support of something is refused as "pinned", until a prop or another piece shares
  the job. Rubble can't be cleared, so it pins the ceiling that it lies on.
- Rubble adds a minute to a step for each 4 of its weight. A stack slows no step, blocks no prop and
  holds any number of pieces.
- When a load is halved between two uprights, the left one gets the odd unit. A hollow upright never
  takes weight, whatever else is removed.
- A ceiling with a bearing upright right under it is never overloaded, and has no number when it's
  tapped. So a number on a ceiling is a fair clue that an untapped upright under it is hollow.
- An upright that breaks beside her counts as coming down in her room.
- A refusal gives the first reason that applies. For `c`, those are being at the cart, having no way
  out and stepping into `:   :`, even if that step would ease the creak. For `w`, they're having no
  haul, being on the ground floor and not being able to walk to the haul.
- A tapped piece's numbers stay up to date for the rest of the day. Creaks, dust and "pinned" show
  whether or not she has tapped.
- The dust `:   :` falls in each room that would be hit if all that's creaking broke, and in her own
  room if prying there would bring the collapse down on her. Faint dust falls only in rooms that she
  could stand in, and supposes that she's there with her haul and props. It takes no account of
  dusk, or of whether she can get there. Both are worked out afresh after each turn.
- Where a pry would bring the collapse down on her and one wait wouldn't, the screen says so. It
  says that she can stand there only if she could wait out the whole collapse, dusk or no dusk, and
  otherwise that the collapse will spread there.
- During a creak, the forecast of a tapped piece says just that the pry wouldn't stop the collapse,
  and marks nothing `?`, unless the pry would ease all that's creaking, tapped or not. A forecast
  never tells whether an untapped piece would creak, but only that its load would grow.
- The key that may be held down is the one that took the last turn, and `c` is a key of its own,
  whichever way its steps go. The screen says when it's ignored. Any other move is taken at once.
- A crash is told in place of anything else that a key did, such as her arrival at the cart. It
  counts only the pieces that were standing, but its sum includes smashed stacks, and a fallen prop
  at its deposit. Otherwise `d`, `w` and `g` say what they did, even a `w` that stops the creaking.
- "End the day?" gives the sum that's left in stacks, then the deposits for the props that she
  doesn't have, standing or fallen, each only if there are any. It always ends with her profit,
  which can be negative.
- Only a standing gold piece has a `£`, and a room with a stack has one `#`. Nothing hides either,
  and the `#` hides no other mark. Her own room's stack is described on the ground under the house.
- Where 16 or 256 colours would give a character of the picture its background's colour, it's drawn
  in white, or in black on white.
- The rival knows every load, sets no props, makes no stacks and never lets anything creak.
- `q` asks "Quit?" from the day's first turn until it's over, in place of any dialog that's open.
  `y` quits, `n` or Escape goes back to the game, and other keys do nothing. At any other time, or
  while the terminal is too small, `q` quits at once.

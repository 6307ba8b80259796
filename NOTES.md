# Notes

## Open questions
- SPEC.md promises a warning turn for an overloaded piece, and doesn't say what happens when the
  salvager pries out the only support of something. That would fall with no warning, so the pry is
  refused: the piece is "pinned" until a prop or another piece shares the job.
- SPEC.md doesn't say what being hit, or being indoors at dusk, costs. Each ends the day and costs
  half of what's on the cart, along with whatever she's carrying. She keeps the odd pound, and any
  lost deposits come out of her half.
- A terminal doesn't say when a key is let go, so a held key is told by its timing (see below).
  Someone who answers a creak with the same key within 2 s has to press it twice. A keyboard that
  waits 2 s or more before it repeats, or 300 ms or more between repeats, still spends the warning.
  So does any keyboard, if she presses the key again after the creak and then holds it, since its
  first repeat looks like a second try. Only asking for a different key would stop those too. Is
  that worth an extra key at each creak?
- A warning doesn't always leave a way out. In mansion 15, `l p l` ends in a room that had no dust,
  and then every move gets her hurt. In mansion 83, so does every way of playing on from the day's
  first pry, `l l l l p`. SPEC.md promises only the warning. Should dust also mark such traps?
- A tap tells of uprights that it didn't sound. A tapped ceiling has a number only if no bearing
  upright is under it, so a number over an untapped upright shows that it's hollow. Hiding that
  number would also hide what her floor can spare. Is that a fair clue?

## Rules that must always hold
1. Nothing floats: every standing piece has a chain of support to the ground.
2. No weight is lost or made up: the loads that reach the ground add up to the weight of the
   pieces, the rubble and the salvager with all that she carries.
3. I always get a warning: a piece breaks only if it was creaking before my move, and nothing falls,
   and I'm never hurt, in a turn that began with no creak.
4. A creak is no bluff: a creaking piece that's still overloaded after my move breaks. One that I
   eased in time doesn't.
5. There's no luck in a collapse: the same house and the same moves give the same day.
6. I'm paid once for each piece that I bring to the cart, and for nothing else.
7. I can trust the dust: whatever my move is, I'm not hurt if it leaves me in a room that had none.
8. An untouched mansion bears me anywhere, with a full haul and my props.

## Other rules
- Every action is one turn, however many minutes it takes. A refused action isn't a turn.
- An action that's begun before dusk is finished, so a last step to the cart still counts.
- Ending the day away from the cart counts as being indoors at dusk. There's no jumping down, so
  that's all that's left to someone who has lost her stairs.
- She's hit if anything lands in her room, even an upright that breaks beside her, or if her floor
  goes. Pieces fall straight down.
- Between two uprights that are equally near, a load is halved, and the left one gets the odd unit.
- A ceiling with a bearing upright right under it is never overloaded. A hollow upright never takes
  weight, whatever else is removed.
- Rubble adds a minute to a step for each 4 of its weight. It can't be cleared, so it pins the
  ceiling that it lies on. Roofs can't be walked on.
- A tapped piece's numbers stay up to date for the rest of the day. Creaks and dust show whether or
  not she has tapped, and so does "pinned" once she tries the pry.
- Dust falls in each room that would be hit if all that's creaking broke. It also falls in her own
  room if prying there would bring the collapse down on her, and then the screen says that she can
  safely stand there.
- During a creak, the forecast of a tapped piece says just that the pry wouldn't stop the collapse,
  unless it would ease all that's creaking, tapped or not. Only then are pieces marked `?`.
- A key that's held down stops at the warning. While something creaks, the key that took the last
  turn is ignored if it comes again within 2 s, and then for as long as it keeps coming within
  300 ms. The screen says so. Any other move is taken at once.
- A prop that falls loses its deposit, though the crash counts it as £0. So profit can be negative.
- The rival knows every load, sets no props and never lets anything creak.
- Nothing is saved, and `q` quits at once.

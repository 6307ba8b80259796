# Notes

## Open questions
- SPEC.md promises a warning turn for an overloaded piece, and doesn't say what happens when the
  salvager pries out the only support of something. That would fall with no warning, so the pry is
  refused: the piece is "pinned" until a prop or another piece shares the job.
- SPEC.md doesn't say what being hit, or being indoors at dusk, costs. Each ends the day and costs
  half of what's on the cart, along with whatever she's carrying.

## Rules that must always hold
1. Nothing floats: every standing piece has a chain of support to the ground.
2. No weight is lost or made up: the loads that reach the ground add up to the weight of the
   pieces, the rubble and the salvager with all that she carries.
3. I always get a warning: a piece breaks only if it was creaking before my move, and nothing falls,
   and I'm never hurt, in a turn that began with no creak.
4. A creak is no bluff: a creaking piece that's still overloaded after my move breaks.
5. There's no luck in a collapse: the same house and the same moves give the same day.
6. I'm paid once for each piece that I bring to the cart, and for nothing else.

// What the salvager can do in a turn, and why she may be refused.

pub type Action =
  | left
  | right
  | up
  | down
  | tap
  | pry
  | set_prop
  | put_down
  | winch
  | gather
  | wait
  | leave

// Why an action can't be taken. A refused action takes no time, and isn't a turn.
pub table Refusal | message: Str {
  day_over        | "The day is over."
  no_floor        | "There's no floor that way."
  edge            | "You can't go that way."
  roof            | "Those slates are too steep to walk on."
  no_stairs       | "There's no staircase to take here."
  nothing_to_pry  | "There's nothing here to pry loose."
  too_heavy       | "You can't carry that as well. Take your haul to the cart."
  pinned          | "It's pinned: something has nothing else to rest on."
  no_props        | "You have no props left."
  no_room         | "A prop needs an empty bay."
  no_ceiling      | "There's nothing overhead to prop up."
  nothing_to_tap  | "There's nothing new to learn by tapping here."
  no_haul         | "You have no haul."
  nowhere_lower   | "There's nowhere lower than this."
  out_of_reach    | "You couldn't get to your haul down there."
  no_stack        | "There's no stack here."
  at_cart         | "You're already at the cart."
  no_way_out      | "There's no way to the cart from here."
  into_dust       | "The way to the cart leads into the dust."
}

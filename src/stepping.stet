// Where a step leads in a house, and how long it takes.
import ./action { Action, Refusal }
import ./house { Bay, House, Level, Spot, ceiling_at }

// She can stand on any floor that isn't a roof.
pub fn can_stand(building: House, spot: Spot) -> Bool {
  spot.level == 0
    or (building.piece(ceiling_at(spot.level - 1, spot.bay)) is some(floor)
      and floor.kind is not :roof)
}

// Whether `to` is the next room that way, with a floor for her and any stairs that she needs.
pub spec fn leads_to(building: House, from: Spot, action: Action, to: Spot) -> Bool {
  (rise, across) = (to.level - from.level, to.bay - from.bay)
  can_stand(building, to) and match action {
    :left => rise == 0 and across == -1
    :right => rise == 0 and across == 1
    :up => rise == 1 and across == 0 and building.room(from).upright?.kind == :stairs
    :down => rise == -1 and across == 0 and building.room(to).upright?.kind == :stairs
    else => false
  }
}

// Where one step leads from `from`.
pub fn step(building: House, from: Spot, action: Action) -> Spot {
  claim if succeeds { building.has_floor(result) }
  claim every to: Spot {
    leads_to(building, from, action, to) == (succeeds and result == to)
  }

  (up, right) = match action {
    :left => (0, -1)
    :right => (0, 1)
    :up => (1, 0)
    :down => (-1, 0)
    else => panic("only a step leads anywhere")
  }

  level = Level.of(from.level + up) else fail Refusal.no_stairs
  bay = Bay.of(from.bay + right) else fail Refusal.edge
  to = Spot { level, bay }
  if up != 0 and building.storeys[min(level, from.level)][bay].upright?.kind != :stairs {
    fail Refusal.no_stairs
  }

  if not building.has_floor(to) { fail Refusal.no_floor }
  if not can_stand(building, to) { fail Refusal.roof }
  to
}

// Stairs take longer than a floor, and a haul or a heap of rubble slows her down.
pub fn step_minutes(building: House, from: Spot, to: Spot, is_hauling: Bool) -> Size {
  walking = if from.level == to.level { 1 } else { 3 }
  walking * (if is_hauling { 2 } else { 1 }) + building.room(to).rubble / 4
}

import ./house { ceiling_at }
import ./moves { in_mansion }
import ./sketch { house_of, weakened }

test "he takes what he can without a creak, and leaves the rest" {
  var building = house_of([" ===", " WGW"])
  for bay in 1..=3 { building = weakened(building, ceiling_at(0, bay), 3) }
  expect day(Game.new(building)).profit() == 0
  expect day(Game.new(house_of([" ===", " WGW"]))).profit() >= 200
}

test "every mansion has a profit in it for someone careful" (number: u32) {
  done = day(in_mansion(number)).after(:leave)
  expect done.ending == :drove_off and done.profit() > 0
  expect house.all_spots().all(spot => done.house.room(spot).rubble == 0)
}

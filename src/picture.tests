import ./house { ceiling_at, upright_at }
import ./moves { played }
import ./sketch { house_of, ruin, weakened }

// The ground floor's first five bays, from its ceiling down.
fn ground_floor(state: Game) -> List<Text> {
  draw(state).text().lines()[13..17].map(line => {
    var part = ""
    for char in line.pad_end(columns).char_list()[12..37] { part.push_char(char) }
    part
  })
}

fn hall() -> Game { Game.new(house_of([" =====", " W hSP"])) }

test "a hollow wall looks like any other until it's tapped" {
  expect ground_floor(played(hall(), ">>")) == [
    "═════════════════════════",
    "┌───┐     ┌───┐   ▄█▀███▀",
    "│ ◊ │  ●  │ ◊ │ ▄██▀ ▐█▌ ",
    "└───┘ /█\\ └───┘██▀  ▄███▄",
  ]
}

test "a tapped piece is chalked with its load and what it has to spare" {
  weak = Game.new(weakened(weakened(hall().house, upright_at(0, 1), 30), ceiling_at(0, 2), 9))
  expect ground_floor(played(weak, ">t"))[..2]
    == ["═+17═══+5════════════════", "┌↓13┐     ┌───┐   ▄█▀███▀"]
  expect ground_floor(played(hall(), ">>>t"))[1].contains("free")
}

test "each creaking piece is marked, tapped or not" (seed: Int) {
  state = Game.new(ruin(seed))
  lines = draw(state).text().lines().map(line => line.pad_end(columns).char_list())
  for place in house.all_places() {
    expect (lines[top_of(place)][left_of(place.spot)] == '!') == state.creaking().has(place)
  }
}

test "dust is drawn in each dangerous room and in no other, wherever she stands" (seed: Int) {
  state = played(Game.new(ruin(seed)), ">".repeat(seed.floor_mod(4))) catch _ { return }
  if state.ending is not none { return }
  lines = draw(state).text().lines().map(line => line.pad_end(columns).char_list())
  dusty = house.all_spots().filter(spot => lines[bottom_of(spot) - 1][left_of(spot)] == ':')
  expect Set.of(dusty) == Set.of(forecast.dangerous_spots(state))
}

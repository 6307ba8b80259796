import random
import extra/tui { Display, Modes, Pane }
import ./action { Action }
import ./crash
import ./house { House, ceiling_at, upright_at }
import ./moves { gallery, in_mansion, played, waited_out }
import ./piece { gold_price }
import ./rival
import ./sketch { house_of, ruin, stacked, stacked_ruin, storeys_of, weakened }
import ./stepping { can_stand }
import ./words

// The ground floor's first five bays, from its ceiling down.
fn ground_floor(state: Game) -> List<Text> {
  draw(state).text().lines()[13..17].map(line => {
    var part = ""
    for char in line.pad_end(columns).char_list()[12..37] { part.push_char(char) }
    part
  })
}

data Cell { row: Int, column: Int }

// Each cell of a picture that shows this mark.
fn cells_with(frame: Frame, mark: Char) -> Set<Cell> {
  var cells = Set<Cell>()
  for row, line in frame.text().lines() {
    for column, char in line.char_list() {
      if char == mark { cells.add(Cell { row, column }) }
    }
  }

  cells
}

// The level and the bay of each of those cells, from the ground up.
fn rooms_with(frame: Frame, mark: Char) -> List<(Int, Int)> {
  rooms = cells_with(frame, mark).map(cell => {
    level = (ground_row - 1 - cell.row) / (room_rows + 1)
    (level, (cell.column - first_bay_column) / bay_columns)
  })

  rooms.sorted()
}

// The rooms that show this dust, from the ground up. Each has it on both sides, and there's no
// more.
fn rooms_with_dust(state: Game, grain: Char) -> List<Spot> {
  cells = cells_with(draw(state), grain)
  rooms = house.all_spots().filter(spot => {
    left = Cell { row: bottom_of(spot) - 1, column: left_of(spot) }
    cells.has(left) and cells.has(Cell { ..left, column: left.column + bay_columns - 1 })
  })

  expect cells.size == 2 * rooms.size
  rooms
}

fn hall() -> Game { Game.new(house_of([" =====", " W hSP"])) }

test "a hollow wall looks like any other until it's tapped" {
  expect ground_floor(played(hall(), ">>")) == [
    "═════════════════════════",
    "┌───┐     ┌───┐   ▄█▀███▀",
    "│ ◊ │  ●  │ ◊ │ ▄██▀ ▐█▌ ",
    "└───┘ /█\\ └───┘██▀  ▄███▄",
  ]
}

// The same house with no hollow upright, and with every piece far stronger.
fn made_solid(building: House) -> House {
  var solid = copy building
  for (place, piece) in building.pieces() {
    solid = solid.with_piece(place, Piece { ..piece, strength: 9999, is_hollow: false })
      else panic("one more post leaves nothing in the air")
  }

  solid
}

test "until she taps, no color or word gives away a strength or a hollow upright" (
  number: u32,
  bay: Bay,
) {
  real = in_mansion(number, ">".repeat(bay))
  solid = played(Game.new(made_solid(real.house)), ">".repeat(bay))
  expect draw(real).runs() == draw(solid).runs()
  expect words.describe_target(real) == words.describe_target(solid)
  expect words.describe_forecast(real) == words.describe_forecast(solid)
}

test "a tapped piece is chalked with its load and what it has to spare" {
  weak = Game.new(weakened(weakened(hall().house, upright_at(0, 1), 30), ceiling_at(0, 2), 9))
  expect ground_floor(played(weak, ">t"))[..2]
    == ["═+17═══+5════════════════", "┌↓13┐     ┌───┐   ▄█▀███▀"]
  expect ground_floor(played(hall(), ">>>t"))[1].contains("free")
}

test "a tapped piece is flagged if the pry would overload it, and then shows by how much" {
  planning = played(gallery(upright_at(0, 5), 18), ">>>>>t<<t")
  expect ground_floor(planning)[1].ends_with("?↓15┐")
  expect ground_floor(played(planning, "p"))[1].ends_with("!↓19┐")
  expect ground_floor(played(planning, "p"))[0].ends_with("══-1═")
}

test "each creaking piece is marked, tapped or not" (seed: Int) {
  state = Game.new(ruin(seed))
  corners = state.creaking().map(place => Cell { row: top_of(place), column: left_of(place.spot) })
  expect cells_with(draw(state), '!') == Set.of(corners)
}

test "dust is drawn in each room where it falls and in no other, wherever she stands" (seed: Int) {
  state = played(Game.new(ruin(seed)), ">".repeat(seed.floor_mod(4))) catch _ { return }
  if state.ending is not none { return }
  expect Set.of(rooms_with_dust(state, ':')) == Set.of(forecast.dust_spots(state))
}

fn expect_marks_as_said(state: Game) {
  if state.ending is not none { return }
  said = words.describe_forecast(state)
  match cells_with(draw(state), '?').size {
    0 => expect not said.contains("marked ?")
    1 => expect said.contains("the piece marked ?")
    marks => expect said.contains("the {marks} pieces marked ?")
  }
}

test "the forecast's words count the ? marks that are drawn, creak or no creak" (number: u32) {
  var state = in_mansion(number)
  for _ in 1..house.bay_count {
    state = played(state, ">")
    state = state.after(:tap) catch :nothing_to_tap { continue }
  }

  // With the whole ground floor tapped, she tries a pry in each of its rooms, and a move after it.
  while state.spot != game.yard {
    for letters in ["", "p", "p<", "p>", "pb"] {
      expect_marks_as_said(played(state, letters) catch _ { continue })
    }

    state = played(state, "<")
  }
}

test "each gold piece carries a £, until it's pried" {
  start = in_mansion(7)
  expect rooms_with(draw(start), '£') == [(0, 6), (1, 9), (3, 8)]
  expect rooms_with(draw(played(start, ">>>>>>t")), '£') == [(0, 6), (1, 9), (3, 8)]
  expect rooms_with(draw(played(start, ">>>>>>tp")), '£') == [(1, 9), (3, 8)]
}

fn gold_rooms(building: House) -> List<(Int, Int)> {
  golden = building.pieces().filter(((_, piece)) => piece.price >= gold_price)
  golden.map(((place, _)) => (Int(place.spot.level), Int(place.spot.bay))).sorted()
}

test "nothing hides a £: not the salvager, rubble, chalk, dust, a creak or a falling piece" {
  (kind, is_weak) = (each(Kind.pillar, :window), each(true, false))
  var storeys = storeys_of(["==", "PW"])
  storeys[0][0].upright = Piece { kind, strength: if is_weak { 1 } else { 99 }, price: gold_price }
  storeys[0][0].rubble = each(0, 5, 30)
  start = Game.new(House.of(storeys) else panic("the ground holds rubble"))
  state = played(start, if is_weak { "" } else { "t" })

  falling = Piece { kind: :window, strength: 0, price: gold_price }
  tumble = Tumble { pieces: [(upright_at(0, 0), falling)] }
  expect rooms_with(draw(state, tumble), '£') == [(0, 0)]
}

test "in any ruin, each standing gold piece has one £, and no other piece has any" (seed: Int) {
  start = Game.new(each(ruin(seed), stacked_ruin(seed)))
  state = played(start, ">".repeat(seed.floor_mod(4))) catch _ { return }
  expect rooms_with(draw(state), '£') == gold_rooms(state.house)
}

test "nothing hides a #, and it hides no £, chalk, dust, creak or salvager" {
  is_weak = each(true, false)
  var storeys = storeys_of(["==", "PW"])
  storeys[0][0].upright = Piece {
    kind: :pillar,
    strength: if is_weak { 1 } else { 9999 },
    price: gold_price,
  }

  storeys[0][0].rubble = each(0, 5, 30)
  storeys[1][0].rubble = each(0, 1000)
  bare = House.of(storeys) else panic("both floors hold rubble")

  tumble = Tumble { pieces: [(upright_at(0, 0), Piece { kind: :window, strength: 0 })] }
  letters = if is_weak { "" } else { "t" }
  with_stack = draw(played(Game.new(stacked(bare, 0, 0, "WW")), letters), tumble)
  expect rooms_with(with_stack, '#') == [(0, 0)]

  without = draw(played(Game.new(bare), letters), tumble)
  for mark in "£!:↓+0123456789●/\\".chars {
    expect cells_with(with_stack, mark) == cells_with(without, mark)
  }
}

test "in any ruin, each room with a stack has one #, and no other has any" (seed: Int) {
  state = played(Game.new(stacked_ruin(seed)), ">".repeat(seed.floor_mod(4))) catch _ { return }
  rooms = house.all_spots().filter(spot => not state.house.room(spot).stack.is_empty())
  expect rooms_with(draw(state), '#') == rooms.map(spot => (Int(spot.level), Int(spot.bay)))
}

test "faint dust marks the rooms that a collapse will spread to" {
  state = in_mansion(15, ">p")
  expect played(state, ">.").ending == :hurt and played(state, "<").spot == game.yard

  dusty = Spot { level: 0, bay: 3 }
  others = house.all_spots()
    .filter(spot => can_stand(state.house, spot) and spot != dusty and spot != game.yard)
  expect rooms_with_dust(state, ':') == [dusty]
  expect rooms_with_dust(state, '.') == others and others.size == 34 and others.has(state.spot)
}

// Putting down and gathering change no load, so the marks hold after those too.
const foreseen: List<Action> = [:left, :right, :up, :down, :wait, :put_down, :gather]

// Wanders through a collapse, and at each turn tries waiting it out in each room within reach.
fn expect_marks_to_come_true(start: Game, seed: Int) {
  var state = start, rng = random.new(seed)
  while state.ending is none and not state.creaking().is_empty() {
    (dusty, faint) = (rooms_with_dust(state, ':'), rooms_with_dust(state, '.'))
    for action in foreseen {
      moved = state.after_move(action) catch _ { continue }
      if dusty.has(moved.spot) { continue }
      expect (waited_out(state.after(action)).ending == :hurt) == faint.has(moved.spot)
    }

    state = state.after(foreseen[rng.below(foreseen.size)]) catch _ { continue }
  }
}

test "in any mansion, she can wait in a room with no mark, and is hurt in faint dust" (
  number: u32,
) {
  start = in_mansion(number)
  for bay in 1..house.bay_count {
    expect_marks_to_come_true(played(start, ">".repeat(bay) + "p") catch _ { continue }, number)
  }
}

test "in any ruin, she can wait in a room with no mark, and is hurt in faint dust" (seed: Int) {
  expect_marks_to_come_true(Game.new(each(ruin(seed), stacked_ruin(seed))), seed)
}

fn bays_on(level: Level, spots: [Spot]) -> List<Int> {
  spots.filter(spot => spot.level == level).map(spot => Int(spot.bay))
}

test "she can wait out a long collapse in a room with no mark, and then the marks are gone" {
  state = in_mansion(677, ">>p")
  expect bays_on(0, rooms_with_dust(state, ':')) == [3, 4]
  expect bays_on(0, rooms_with_dust(state, '.')) == [7, 8, 9, 10, 11, 12]

  later = played(state, "....")
  expect later.spot == Spot { level: 0, bay: 2 } and later.ending is none
  expect later.creaking().is_empty()
  expect rooms_with_dust(later, ':').is_empty() and rooms_with_dust(later, '.').is_empty()
}

test "the # is drawn where the haul lands, until it's gathered or smashed" {
  expect rooms_with(draw(in_mansion(291, ">>>^<<p>w")), '#') == [(0, 2)]
  expect rooms_with(draw(in_mansion(291, ">>>^<<p>w>v<g<<")), '#').is_empty()
  expect rooms_with(draw(in_mansion(8, ">pd")), '#') == [(0, 1)]
  expect rooms_with(draw(in_mansion(8, ">pd<")), '#').is_empty()
}

test "a collapse that won't spread has no faint dust" {
  state = in_mansion(58, ">>p")
  expect rooms_with_dust(state, ':') == [Spot { level: 0, bay: 2 }, Spot { level: 1, bay: 2 }]
  expect rooms_with_dust(state, '.').is_empty()
}

test "faint dust counts her own weight in the room" {
  state = in_mansion(676, ">>^p")
  expect state.spot == Spot { level: 1, bay: 2 } and rooms_with_dust(state, '.').has(state.spot)
  expect waited_out(state).ending == :hurt

  // With her out in the yard, the same house never touches that room.
  without_her = waited_out(Game.new(state.house))
  expect not game.is_struck(state.house, without_her.house, state.spot)
}

// What a terminal with these colors shows when it's sent this frame.
fn on_terminal(frame: Frame, palette: ColorSupport) -> Frame {
  var display = Display.new(Modes { palette }), terminal = Pane.new(columns, rows, 0)
  _ = terminal.push(display.draw(frame))
  terminal.frame(0)
}

fn expect_all_to_be_seen(state: Game, tumble: Tumble = Tumble {}) {
  for palette in [ColorSupport.ansi16, :ansi256, :true_color] {
    shown = on_terminal(draw(state, tumble, palette), palette)
    expect shown.text() == draw(state, tumble).text()

    runs = shown.runs().flat_map(row => row.filter(run => not run.text.is_blank()))
    expect runs.filter(run => run.style.color == run.style.background) == []
  }
}

test "at every minute of the day, no character has its background's color on any terminal" {
  set_time_limit(120s)
  var state = in_mansion(62)
  while state.ending is none {
    expect_all_to_be_seen(state)
    state = played(state, ".")
  }
}

type Minute = Int where 0 <= it < day_minutes

test "nor in any mansion or ruin, with a load on the cart, chalk, dust or falling pieces" (
  number: u32,
  minute: Minute,
) {
  menu: List<Action> = [:right, :right, :up, :left, :tap, :pry, :set_prop, :put_down]
  untouched = in_mansion(number)
  var state = each(untouched, rival.day(untouched), Game.new(stacked_ruin(number)))
  while state.ending is none and state.minutes < minute { state = played(state, ".") }

  var rng = random.new(number)
  for _ in 0..10 {
    action = menu[rng.below(menu.size)]
    next = state.after(action) catch _ { continue }
    tumble = Tumble { pieces: crash.fallen(state, action, next), rows: rng.below(4) }
    expect_all_to_be_seen(next, tumble)
    state = next
  }
}

// Draws the mansion from the side, with the salvager, her cart and the wrecking crew's crane.
import extra/tui { Color, Frame, Style }
import ./forecast
import ./game { Game, day_minutes }
import ./house { House, Place, Spot, bay_count, ceiling_at, level_count, upright_at }
import ./loads { Loads }
import ./mansion { prize_price }
import ./piece { Kind, Piece }

pub const columns = 80
pub const rows = 18

const bay_columns = 5
const room_rows = 3
const ground_row = rows - 1
const first_bay_column = 7

const wallpaper: Color = :rgb(38, 30, 40)
pub const gold: Color = :rgb(255, 205, 60)
pub const alarm: Color = :rgb(255, 80, 70)
pub const amber: Color = :rgb(255, 170, 60)
const chalk: Color = :rgb(240, 240, 230)
const ink: Color = :rgb(16, 16, 16)
const dust: Color = :rgb(170, 155, 135)

const glass_colors: [Color; 4] = [
  :rgb(225, 60, 90),
  :rgb(70, 130, 255),
  :rgb(60, 190, 120),
  :rgb(190, 100, 240),
]

table shape(kind: Kind) -> List<Text> {
  :beam   => ["═════"]
  :roof   => ["▒▒▒▒▒"]
  :wall   => ["┌─┬─┐", "├─┼─┤", "└─┴─┘"]
  :window => ["╭───╮", "│▚▞▚│", "│▞▚▞│"]
  :pillar => ["▀███▀", " ▐█▌ ", "▄███▄"]
  :stairs => ["   ▄█", " ▄██▀", "██▀  "]
  :prop   => [" ━┳━ ", "  ┃  ", " ━┻━ "]
}

table usual_style(kind: Kind) -> Style {
  :beam   => Style { color: :rgb(70, 42, 20), background: :rgb(140, 92, 48) }
  :roof   => Style { color: :rgb(112, 122, 142), background: :rgb(62, 68, 86) }
  :wall   => Style { color: :rgb(150, 112, 84), background: :rgb(92, 62, 50) }
  :window => Style { color: :rgb(160, 160, 175), background: wallpaper }
  :pillar => Style { color: :rgb(205, 205, 215), background: wallpaper }
  :stairs => Style { color: :rgb(190, 120, 70), background: wallpaper }
  :prop   => Style { color: :rgb(90, 220, 230), background: wallpaper }
}

fn left_of(spot: Spot) -> Int { first_bay_column + spot.bay * bay_columns }

fn top_of(place: Place) -> Int {
  room_top = ground_row - room_rows - place.spot.level * (room_rows + 1)
  if place.part is :ceiling { room_top - 1 } else { room_top }
}

fn bottom_of(spot: Spot) -> Int { ground_row - 1 - spot.level * (room_rows + 1) }

// The sky is blue until the afternoon, and then reddens from the horizon up.
fn sky(minutes: Int, row: Int) -> Color {
  evening = (minutes - day_minutes / 2).clamp(0, day_minutes / 2)
  fade = evening * 100 / (day_minutes / 2)
  :rgb(
    blend(58 + 4 * row, 44 + 9 * row, fade),
    blend(104 + 4 * row, 30 + 4 * row, fade),
    blend(168 + 2 * row, 84 - row, fade),
  )
}

fn blend(from: Int, to: Int, percent: Int) -> u8 { u8(from + (to - from) * percent / 100) }

// A room shows its wallpaper for as long as it has a ceiling.
fn backdrop(state: Game, spot: Spot, row: Int) -> Color {
  if state.house.room(spot).ceiling is none { sky(state.minutes, row) } else { wallpaper }
}

fn put_outdoors(edit frame: Frame, minutes: Int, column: Int, row: Int, text: Str, color: Color) {
  frame.put(column, row, text, Style { color, background: sky(minutes, row) })
}

fn put_in_room(
  edit frame: Frame,
  state: Game,
  spot: Spot,
  column: Int,
  row: Int,
  text: Str,
  color: Color,
) {
  frame.put(left_of(spot) + column, row, text, Style {
    color,
    background: backdrop(state, spot, row),
  })
}

fn draw_grounds(edit frame: Frame, minutes: Int) {
  for row in 0..ground_row {
    put_outdoors(edit frame, minutes, 0, row, " ".repeat(columns), :usual)
  }

  from_noon = (2 * minutes - day_minutes).abs()
  sun_row = 7 * from_noon * from_noon / (day_minutes * day_minutes)
  put_outdoors(edit frame, minutes, 2 + 72 * minutes / day_minutes, sun_row, "▐█▌", gold)
  frame.put(0, ground_row, "▀".repeat(columns), Style {
    color: :rgb(70, 120, 60),
    background: :rgb(58, 44, 34),
  })

  // The crane rolls in from the right as the day goes on.
  crane_column = columns - 3 - 5 * min(minutes, day_minutes) / day_minutes
  for row in 3..ground_row {
    line = match row {
      3 => " ┌━━━━┓"
      4..=7 => " ┊    ╳"
      else => "      ╳"
    }

    put_outdoors(edit frame, minutes, crane_column, row, line, :rgb(240, 190, 40))
  }

  put_outdoors(edit frame, minutes, crane_column, 8, "▟█▙", :rgb(25, 25, 30))
  put_outdoors(edit frame, minutes, crane_column, 9, "▜█▛", :rgb(25, 25, 30))
  put_outdoors(edit frame, minutes, crane_column + 3, ground_row - 1, "▄████", :rgb(240, 190, 40))
}

fn draw_cart(edit frame: Frame, state: Game) {
  put_outdoors(edit frame, state.minutes, 0, ground_row - 2, "▐████▌─", :rgb(120, 72, 40))
  put_outdoors(edit frame, state.minutes, 0, ground_row - 1, " O  O", :rgb(30, 22, 18))
  for index, piece in state.cart {
    style = usual_style(piece.kind)
    color = if piece.price >= prize_price { gold } else { style.color }
    put_outdoors(edit frame, state.minutes, 1 + index % 4, ground_row - 3 - index / 4, "▆", color)
  }
}

fn draw_room(edit frame: Frame, state: Game, spot: Spot) {
  if state.house.room(spot).ceiling is none { return }
  for row in bottom_of(spot) - room_rows + 1..=bottom_of(spot) {
    put_in_room(edit frame, state, spot, 0, row, "     ", :usual)
  }
}

fn draw_piece(edit frame: Frame, spot: Spot, top: Int, piece: Piece, is_creaking: Bool) {
  var style = usual_style(piece.kind)
  if piece.price >= prize_price { style.color = gold }
  if is_creaking {
    style = Style { color: alarm, background: :rgb(90, 14, 14), bold: true }
  }

  for row, line in shape(piece.kind) { frame.put(left_of(spot), top + row, line, style) }
  if piece.kind is not :window or is_creaking { return }

  for pane in 0..6 {
    color = glass_colors[(pane + spot.bay) % 4]
    background = glass_colors[(pane + spot.bay + spot.level + 1 + pane / 3) % 4]
    frame.put(left_of(spot) + 1 + pane % 3, top + 1 + pane / 3, "▚", Style { color, background })
  }
}

fn draw_rubble(edit frame: Frame, state: Game, spot: Spot) {
  weight = state.house.room(spot).rubble
  if weight == 0 { return }
  put_in_room(
    edit frame,
    state,
    spot,
    0,
    bottom_of(spot),
    if weight < 10 { "▖▄▂▄▗" } else { "▟▓█▓▙" },
    dust,
  )
  if weight >= 25 {
    put_in_room(edit frame, state, spot, 1, bottom_of(spot) - 1, "▗▓▖", dust)
  }
}

fn put_mark(edit frame: Frame, place: Place, text: Str, color: Color) {
  column = left_of(place.spot) + (bay_columns - text.char_count() + 1) / 2
  frame.put(column, top_of(place), text, Style { color, background: ink, bold: true })
}

// Chalks a tapped piece: its load on a post, and over it how much more it can take.
fn draw_marks(edit frame: Frame, building: House, carried: Loads, place: Place, piece: Piece) {
  if piece.is_hollow { return put_mark(edit frame, place, "free", chalk) }
  if place.part is :ceiling and building.room(place.spot).has_post() { return }
  if place.part is :upright { put_mark(edit frame, place, "↓{carried.on(place)}", chalk) }

  spare = piece.strength - carried.on(place)
  (text, color) = match spare {
    _ if spare < 0 => ("{spare}", alarm)
    _ if spare < game.heaviest_salvager => ("+{spare}", amber)
    else => ("+{spare}", Color.rgb(130, 220, 130))
  }

  put_mark(edit frame, Place { ..place, part: :ceiling }, text, color)
}

fn draw_salvager(edit frame: Frame, state: Game) {
  spot = state.spot
  if state.ending == :hurt {
    return put_in_room(edit frame, state, spot, 1, bottom_of(spot), "x─<", alarm)
  }

  head = if state.haul.is_empty() { " ● " } else { "\\●/" }
  body = if state.haul.is_empty() { "/█\\" } else { " █ " }
  put_in_room(edit frame, state, spot, 1, bottom_of(spot) - 1, head, :rgb(255, 225, 190))
  put_in_room(edit frame, state, spot, 1, bottom_of(spot), body, :rgb(120, 255, 120))
}

// These marks don't depend on color.
fn draw_omens(edit frame: Frame, state: Game) {
  for spot in forecast.dangerous_spots(state) {
    put_in_room(edit frame, state, spot, 0, bottom_of(spot) - 1, ":", alarm)
    put_in_room(edit frame, state, spot, 4, bottom_of(spot) - 1, ":", alarm)
  }

  known = forecast.of_prying(state) catch _ { none }
  if known is some(prying) {
    for place in prying.overloaded { put_flag(edit frame, place, "?", amber) }
  }

  for place in state.creaking() { put_flag(edit frame, place, "!", alarm) }
}

fn put_flag(edit frame: Frame, place: Place, flag: Str, background: Color) {
  frame.put(left_of(place.spot), top_of(place), flag, Style { color: ink, background, bold: true })
}

pub fn draw(state: Game) -> Frame {
  var frame = Frame.new((columns, rows))
  draw_grounds(edit frame, state.minutes)
  draw_cart(edit frame, state)
  for spot in house.all_spots() { draw_room(edit frame, state, spot) }

  creaking = state.creaking()
  pieces = state.house.pieces()
  for (place, piece) in pieces {
    draw_piece(edit frame, place.spot, top_of(place), piece, creaking.has(place))
    if piece.kind is :roof {
      put_outdoors(
        edit frame,
        state.minutes,
        left_of(place.spot),
        top_of(place) - 1,
        "▂▄▆▄▂",
        :rgb(62, 68, 86),
      )
    }
  }

  for spot in house.all_spots() { draw_rubble(edit frame, state, spot) }
  carried = state.loads()
  for (place, piece) in pieces {
    if state.knows(place) { draw_marks(edit frame, state.house, carried, place, piece) }
  }

  draw_omens(edit frame, state)
  draw_salvager(edit frame, state)
  frame
}

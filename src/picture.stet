// Draws the mansion from the side, with the salvager, her cart and the wrecking crew's crane.
import colors { ColorSupport }
import extra/tui { Color, Frame, Run, Style }
import ./forecast
import ./game { Game, day_minutes }
import ./house { Bay, Level, Place, Spot }
import ./piece { Kind, Piece }

pub const columns = 80
pub const rows = 18

const bay_columns = 5
const room_rows = 3
const ground_row = rows - 1
const first_bay_column = 7

const wallpaper: Color = :rgb(38, 30, 40)
pub const gold: Color = :rgb(255, 205, 60)
pub const alarm: Color = :rgb(255, 80, 70)
pub const amber: Color = :rgb(255, 170, 60)
const chalk: Color = :rgb(240, 240, 230)
const ink: Color = :rgb(16, 16, 16)
const rubble_color: Color = :rgb(170, 155, 135)

const slate: Color = :rgb(62, 68, 86)
const iron: Color = :rgb(25, 25, 30)
const crane_paint: Color = :rgb(240, 190, 40)

const glass_colors: [Color; 4] = [
  :rgb(225, 60, 90),
  :rgb(70, 130, 255),
  :rgb(60, 190, 120),
  :rgb(190, 100, 240),
]

table shape(kind: Kind) -> List<Text> {
  :beam   => ["═════"]
  :roof   => ["▒▒▒▒▒"]
  :wall   => ["┌───┐", "│ ◊ │", "└───┘"]
  :window => ["╭───╮", "│▚▞▚│", "│▞▚▞│"]
  :pillar => ["▀███▀", " ▐█▌ ", "▄███▄"]
  :stairs => ["   ▄█", " ▄██▀", "██▀  "]
  :prop   => [" ━┳━ ", "  ┃  ", " ━┻━ "]
}

table usual_style(kind: Kind) -> Style {
  :beam   => Style { color: :rgb(70, 42, 20), background: :rgb(140, 92, 48) }
  :roof   => Style { color: :rgb(112, 122, 142), background: slate }
  :wall   => Style { color: :rgb(150, 112, 84), background: :rgb(92, 62, 50) }
  :window => Style { color: :rgb(160, 160, 175), background: wallpaper }
  :pillar => Style { color: :rgb(205, 205, 215), background: wallpaper }
  :stairs => Style { color: :rgb(190, 120, 70), background: wallpaper }
  :prop   => Style { color: :rgb(90, 220, 230), background: wallpaper }
}

fn left_of(spot: Spot) -> Int { first_bay_column + spot.bay * bay_columns }

fn top_of(place: Place) -> Int {
  room_top = ground_row - room_rows - place.spot.level * (room_rows + 1)
  if place.part is :ceiling { room_top - 1 } else { room_top }
}

fn bottom_of(spot: Spot) -> Int { ground_row - 1 - spot.level * (room_rows + 1) }

// The sky is blue until the afternoon, and then reddens from the horizon up.
fn sky(minutes: Int, row: Int) -> Color {
  evening = (minutes - day_minutes / 2).clamp(0, day_minutes / 2)
  fade = evening * 100 / (day_minutes / 2)
  :rgb(
    blend(58 + 4 * row, 44 + 9 * row, fade),
    blend(104 + 4 * row, 30 + 4 * row, fade),
    blend(168 + 2 * row, 84 - row, fade),
  )
}

fn blend(from: Int, to: Int, percent: Int) -> u8 { u8(from + (to - from) * percent / 100) }

// A picture that's being drawn, and the game that it's of.
type Canvas { frame: Frame, state: read Game }

// A room shows its wallpaper for as long as there's a ceiling somewhere above it.
fn Canvas.backdrop(self, column: Int, row: Int) -> Color {
  bay = Bay.of((column - first_bay_column).floor_div(bay_columns))
  level = Level.of((ground_row - 1 - row).floor_div(room_rows + 1))
  is_indoors = bay is some(across)
    and level is some(up)
    and @state.house.storeys[up..].any(storey => storey[across].ceiling is not none)
  if is_indoors { wallpaper } else { sky(@state.minutes, row) }
}

// Draws text over the sky or the wallpaper. Its spaces leave what's there.
fn Canvas.put(edit self, column: Int, row: Int, text: Str, color: Color) {
  for offset, char in text.char_list() {
    style = Style { color, background: @backdrop(column + offset, row) }
    if char != ' ' { @frame.put(column + offset, row, "{char}", style) }
  }
}

fn Canvas.draw_grounds(edit self) {
  for row in 0..ground_row {
    for column in 0..columns {
      @frame.put(column, row, " ", Style { background: @backdrop(column, row) })
    }
  }

  from_noon = 2 * @state.minutes - day_minutes
  sun_row = 7 * from_noon * from_noon / (day_minutes * day_minutes)
  @put(2 + 72 * @state.minutes / day_minutes, sun_row, "●", gold)
  turf = Style { color: :rgb(70, 120, 60), background: :rgb(58, 44, 34) }
  @frame.put(0, ground_row, "▀".repeat(columns), turf)
}

// The crane rolls in from the right as the day goes on.
fn Canvas.draw_crane(edit self) {
  column = columns - 3 - 5 * min(@state.minutes, day_minutes) / day_minutes
  @put(column + 1, 3, "┌━━━━┓", crane_paint)
  for row in 4..8 { @put(column + 1, row, "┊", iron) }
  @put(column, 8, "▟█▙", iron)
  @put(column, 9, "▜█▛", iron)
  for row in 4..ground_row { @put(column + 6, row, "╳", crane_paint) }
  @put(column + 3, ground_row - 1, "▄████", crane_paint)
}

fn Canvas.draw_cart(edit self) {
  @put(0, ground_row - 2, "▐████▌─", :rgb(120, 72, 40))
  @put(0, ground_row - 1, " ◉  ◉", iron)
  for index, piece in @state.cart {
    @put(1 + index % 4, ground_row - 3 - index / 4, "▆", style_of(piece).color)
  }
}

fn style_of(piece: Piece) -> Style {
  usual = usual_style(piece.kind)
  if piece.is_gold() { Style { ..usual, color: gold } } else { usual }
}

fn Canvas.draw_piece(edit self, spot: Spot, top: Int, piece: Piece, is_creaking: Bool) {
  strained = Style { color: alarm, background: :rgb(90, 14, 14), bold: true }
  style = if is_creaking { strained } else { style_of(piece) }
  for row, line in shape(piece.kind) { @frame.put(left_of(spot), top + row, line, style) }
  if piece.kind is :roof { @put(left_of(spot), top - 1, "▂▄▆▄▂", slate) }
  if piece.kind is :window and not is_creaking { @draw_panes(spot, top) }
}

fn Canvas.draw_panes(edit self, spot: Spot, top: Int) {
  for pane in 0..6 {
    color = glass_colors[(pane + spot.bay) % 4]
    background = glass_colors[(pane + spot.bay + 1 + spot.level % 3) % 4]
    @frame.put(left_of(spot) + 1 + pane % 3, top + 1 + pane / 3, "▚", Style { color, background })
  }
}

fn Canvas.draw_rubble(edit self, spot: Spot) {
  weight = @state.house.room(spot).rubble
  if weight == 0 { return }
  @put(left_of(spot), bottom_of(spot), if weight < 10 { "▖▄▂▄▗" } else { "▟▓█▓▙" }, rubble_color)
  if weight >= 25 {
    @put(left_of(spot) + 1, bottom_of(spot) - 1, "▗▓▖", rubble_color)
  }
}

fn Canvas.put_chalk(edit self, place: Place, text: Str, color: Color) {
  column = left_of(place.spot) + (bay_columns - text.char_count() + 1) / 2
  @frame.put(column, top_of(place), text, Style { color, background: ink, bold: true })
}

// Chalks a tapped piece: its load on a post, and over it how much more it can take.
fn Canvas.draw_chalk(edit self, place: Place, piece: Piece, load: Int) {
  if piece.is_hollow { return @put_chalk(place, "free", chalk) }
  if place.part is :ceiling and @state.house.room(place.spot).has_post() { return }
  if place.part is :upright { @put_chalk(place, "↓{load}", chalk) }

  spare = piece.strength - load
  (text, color) = match spare {
    _ if spare < 0 => ("{spare}", alarm)
    _ if spare < game.heaviest_salvager => ("+{spare}", amber)
    else => ("+{spare}", Color.rgb(130, 220, 130))
  }

  @put_chalk(Place { ..place, part: :ceiling }, text, color)
}

fn Canvas.put_flag(edit self, place: Place, flag: Str, background: Color) {
  @frame.put(left_of(place.spot), top_of(place), flag, Style { color: ink, background, bold: true })
}

// Draws both kinds of dust, the forecast's ? and each creak's !. None of them depends on color.
fn Canvas.draw_marks(edit self) {
  for spot in forecast.dust_spots(@state) {
    @put(left_of(spot), bottom_of(spot) - 1, ":   :", alarm)
  }

  for spot in forecast.faint_dust_spots(@state) {
    @put(left_of(spot), bottom_of(spot) - 1, ".   .", amber)
  }

  known = forecast.of_prying(@state) catch _ { none }
  if known is some(:shift(overloaded, _)) {
    for place in overloaded { @put_flag(place, "?", amber) }
  }

  for place in @state.creaking() { @put_flag(place, "!", alarm) }
}

// The sign goes in a bottom corner, which the salvager, the dust and the chalk all leave alone.
fn Canvas.draw_pound_sign(edit self, place: Place, piece: Piece) {
  row = top_of(place) + shape(piece.kind).size - 1
  @frame.put(left_of(place.spot), row, "£", Style { color: ink, background: gold, bold: true })
}

// This goes in the other bottom corner, which no other mark uses.
fn Canvas.draw_stack(edit self, spot: Spot) {
  if @state.house.room(spot).stack.is_empty() { return }
  column = left_of(spot) + bay_columns - 1
  @frame.put(column, bottom_of(spot), "#", Style { color: ink, background: chalk, bold: true })
}

fn Canvas.draw_salvager(edit self) {
  (column, row) = (left_of(@state.spot) + 1, bottom_of(@state.spot))
  if @state.ending == :hurt { return @put(column, row, "x─<", alarm) }
  (head, body) = if @state.haul.is_empty() { (" ●", "/█\\") } else { ("\\●/", " █") }
  @put(column, row - 1, head, :rgb(255, 225, 190))
  @put(column, row, body, :rgb(120, 255, 120))
}

// The pieces that have just come down, and how many rows they've dropped so far.
pub data Tumble { pieces: List<(Place, Piece)> = [], rows: Size = 0 }

// Draws the pieces that haven't landed yet.
fn Canvas.draw_tumble(edit self, tumble: Tumble) {
  for (place, piece) in tumble.pieces {
    top = top_of(place) + tumble.rows
    if top + shape(piece.kind).size <= bottom_of(@state.house.landing(place.spot)) + 1 {
      @draw_piece(place.spot, top, piece, false)
    }
  }
}

// A terminal shows the nearest color that it has, so it may be sent the same code for two of ours.
fn look_alike(one: Color, other: Color, palette: ColorSupport) -> Bool {
  tui.format_runs([Run { text: "#", style: Style { color: one } }], palette)
    == tui.format_runs([Run { text: "#", style: Style { color: other } }], palette)
}

// Redraws in chalk, or in ink on a chalky ground, whatever would vanish into its background.
fn Canvas.bring_out(edit self, palette: ColorSupport) {
  for row, runs in @frame.runs() {
    var column = 0
    for run in runs {
      Style { color, background, .. } = run.style
      if not run.text.is_blank() and look_alike(color, background, palette) {
        contrast = if look_alike(chalk, background, palette) { ink } else { chalk }
        @frame.put(column, row, run.text, Style { ..run.style, color: contrast })
      }

      column += run.text.char_count()
    }
  }
}

pub fn draw(state: Game, tumble: Tumble = Tumble {}, palette: ColorSupport = :true_color) -> Frame {
  var canvas = Canvas { frame: Frame.new((columns, rows)), state }
  canvas.draw_grounds()
  canvas.draw_crane()
  canvas.draw_cart()

  creaking = state.creaking()
  pieces = state.house.pieces()
  for (place, piece) in pieces {
    canvas.draw_piece(place.spot, top_of(place), piece, creaking.has(place))
  }

  for spot in house.all_spots() { canvas.draw_rubble(spot) }
  carried = state.loads()
  for (place, piece) in pieces {
    if state.knows(place) { canvas.draw_chalk(place, piece, carried.on(place)) }
  }

  canvas.draw_tumble(tumble)
  for (place, piece) in pieces {
    if piece.is_gold() { canvas.draw_pound_sign(place, piece) }
  }

  for spot in house.all_spots() { canvas.draw_stack(spot) }
  if state.ending is none { canvas.draw_marks() }
  canvas.draw_salvager()
  if palette is :ansi16 | :ansi256 { canvas.bring_out(palette) }
  canvas.frame
}

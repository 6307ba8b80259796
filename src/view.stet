// What the screen shows, and what each key does.
import colors { ColorSupport }
import extra/term_ui as ui
import extra/tui { Frame, Key, Style }
import ./app { App, Command }
import ./game { Ending, Game }
import ./picture { alarm, amber, gold }
import ./piece { price_of }
import ./words { clock, pounds }

const columns = picture.columns
const rows = 24

// How long a falling piece takes to drop one row.
const tumble_beat = 45ms

// The clock turns red when she has this little time to spare for the walk out.
const late_minutes = 30

const command_keys: List<(Key, Command)> = [
  (:left, :turn(:left)),
  (:char('h'), :turn(:left)),
  (:right, :turn(:right)),
  (:char('l'), :turn(:right)),
  (:up, :turn(:up)),
  (:char('k'), :turn(:up)),
  (:down, :turn(:down)),
  (:char('j'), :turn(:down)),
  (:char('c'), :walk_back),
  (:char('t'), :turn(:tap)),
  (:char('p'), :turn(:pry)),
  (:char('b'), :turn(:set_prop)),
  (:char('d'), :turn(:put_down)),
  (:char('w'), :turn(:winch)),
  (:char('g'), :turn(:gather)),
  (:char(' '), :turn(:wait)),
]

const help = """
  The crew comes at 18:00. Pry pieces loose and haul them to the cart.
  The gold ones, marked £, are worth most, and are holding the house up.
  ← → ↑ ↓  Walk, and take the stairs (or h l k j). A haul slows you.
  c        Walk back to the cart, but not into :   :. A creak stops you.
  t        Tap, 4 min. ↓30 is what a piece carries. The +9 above it is
           how much more it can take. A "free" one holds nothing up.
  p        Pry what's beside you, or else the ceiling, 15 min.
  b        Brace an empty bay with a prop, 5 min. p takes it back.
           A prop can take {game.prop.strength}, and costs {pounds(game.prop_deposit)} if it's left behind.
  d        Put your haul down on this room's stack, marked #, 1 min.
  w        Winch your haul by rope to the stack below you, 4 min.
           Unless something creaks, you must be able to walk there.
  g        Get the dearest piece that fits from the stack, 1 min.
  space    Wait.    e  End the day.    q  Quit. It asks during a day.

  A ceiling passes its load to the nearest upright that bears weight.
  You, your haul and stacks count too. An overloaded piece creaks and
  shows ! for one move: prop it, step off it or get out of the dust.
  :   :    Dust. Your next move could get you hurt in this room.
  .   .    Faint dust. The collapse will spread here if you only wait.
  If you're hit, or indoors at dusk, you lose half of the cart.
  """

// This runs again after every key or timer, so change the state only inside a handler.
pub fn show(edit state: App, palette: ColorSupport) {
  if not state.tumble.pieces.is_empty() and ui.every("tumble", tumble_beat) {
    state.advance_tumble()
  }

  ui.with_size((width, height) => {
    if width < columns or height < rows {
      if ui.is_pressed(:char('q')) { ui.quit() }
      return ui.text("Please make the terminal at least {columns} by {rows}, or press q to quit.")
    }

    ui.canvas((edit frame) => {
      frame.put_frame((width - columns) / 2, (height - rows) / 2, screen(state, palette))
    })

    match state.dialog {
      some(:help) => help_dialog(edit state)
      some(:leaving) => leaving_dialog(edit state)
      some(:quitting) => quitting_dialog(edit state)
      none => handle_keys(edit state)
    }
  })
}

// A dialog takes all of the keys, so each one that lets her quit has to call this too.
fn handle_quit_key(edit state: App) {
  if not ui.is_pressed(:char('q')) { return }
  if state.game.is_under_way() { state.dialog = :quitting } else { ui.quit() }
}

fn handle_keys(edit state: App) {
  handle_quit_key(edit state)
  if ui.is_pressed(:char('?')) { state.dialog = :help }
  if state.game.ending is not none {
    if ui.is_pressed(:char('r')) { state.replay() }
    if ui.is_pressed(:char('n')) { state.next_mansion() }
    return
  }

  if ui.is_pressed(:char('e')) { state.dialog = :leaving }
  for (key, command) in command_keys {
    if ui.is_pressed(key) { state.act(command, ui.elapsed()) }
  }
}

fn help_dialog(edit state: App) {
  ui.dialog("help", "Before the Wrecking Ball", width: :fixed(76), () => {
    for line in help.lines() { ui.label(line) }
    ui.label("Press Enter to play.", style: Style { color: gold }, align: :right)
    if ui.is_pressed(:enter) or ui.is_pressed(:escape) or ui.is_pressed(:char('?')) {
      state.dialog = none
    }

    handle_quit_key(edit state)
  })
}

fn leaving_dialog(edit state: App) {
  ui.dialog("leaving", "End the day?", () => {
    for line in words.describe_leaving(state.game) { ui.text(line) }
    if is_confirmed(edit state) { state.act(:turn(:leave), ui.elapsed()) }
    handle_quit_key(edit state)
  })
}

fn quitting_dialog(edit state: App) {
  ui.dialog("quitting", "Quit?", () => {
    ui.text("This day won't be saved.")
    if is_confirmed(edit state) { ui.quit() }
  })
}

// Asks for a yes or a no. Either answer closes the dialog.
fn is_confirmed(edit state: App) -> Bool {
  ui.label("y yes   n no", style: Style { color: gold }, align: :right)
  is_yes = ui.is_pressed(:char('y'))
  if is_yes or ui.is_pressed(:char('n')) or ui.is_pressed(:escape) { state.dialog = none }
  is_yes
}

fn screen(state: App, palette: ColorSupport) -> Frame {
  var frame = Frame.new((columns, rows))
  draw_header(edit frame, state.game)
  frame.put_frame(0, 1, picture.draw(state.game, state.tumble, palette))
  frame.put(0, picture.rows, " No. {state.number} ", Style { reverse: true })

  // The lines under the picture are all taken, so this goes on the ground.
  if words.describe_stack(state.game) is some(line) {
    frame.put(columns - line.char_count() - 2, picture.rows, " {line} ", Style { reverse: true })
  }

  lines = if state.game.ending is some(ending) { reckoning(state, ending) } else { advice(state) }
  for index, (text, style) in lines { frame.put(0, 1 + picture.rows + index, text, style) }
  frame
}

fn draw_header(edit frame: Frame, day: Game) {
  way_out = day.way_out()
  is_late = day.minutes + (way_out?.minutes else 0) >= game.day_minutes - late_minutes
  frame.put(0, 0, "{clock(day.minutes)}", Style {
    color: if is_late { alarm } else { :usual },
    bold: true,
  })

  frame.append(" of {clock(game.day_minutes)}", Style { dim: true })
  frame.append("  Haul {day.haul_weight()}/{game.max_haul} {pounds(price_of(day.haul))}", Style {})
  frame.append("  Props {day.props}", Style {})
  frame.append("  Cart {pounds(day.takings())}", Style { color: gold, bold: true })
  if way_out is some(way) {
    frame.append("  Exit {way.minutes} min", Style {})
  } else {
    frame.append("  NO WAY OUT", Style { color: alarm, bold: true })
  }
}

// The five lines under the picture while the day lasts.
fn advice(state: App) -> List<(Text, Style)> {
  [
    (words.describe_target(state.game), Style { bold: true }),
    (words.describe_forecast(state.game), Style {}),
    (state.message, Style { color: amber }),
    (words.warning(state.game) else "", Style { color: alarm, bold: true }),
    key_hint(state),
  ]
}

fn key_hint(state: App) -> (Text, Style) {
  if state.has_ignored_key {
    return (
      "That key may have been held down. Let go, and press it again if you mean it.",
      Style { color: amber },
    )
  }

  (
    "←↑↓→ c cart t tap p pry b prop d put w rope g get space wait e end ? help q quit",
    Style { dim: true },
  )
}

fn reckoning(state: App, ending: Ending) -> List<(Text, Style)> {
  day = state.game
  var sums = "Cart {pounds(day.takings())}"
  if day.forfeit() > 0 { sums += ", less half ({pounds(day.forfeit())})" }
  if day.lost_deposits() > 0 { sums += ", less {pounds(day.lost_deposits())} for props" }
  [
    (state.message, Style { color: amber }),
    ("{words.epitaph(ending)}.", Style { bold: true }),
    ("{sums}. Your profit is {pounds(day.profit())}.", Style { color: gold, bold: true }),
    (words.verdict(day, state.rival_profit), Style {}),
    ("r try this mansion again  n next mansion  q quit", Style { dim: true }),
  ]
}

// Lets a test play the game by its keys, and read the screen, with no terminal.
import extra/term_ui as ui
import ./app { App, MansionNumber }
import ./game { Game }
import ./view

pub data Player { state: App, session: ui.Session }

pub fn Player.new(mansion: MansionNumber = 7, size: (Int, Int) = (80, 24)) -> Player {
  Player { state: App.new(mansion), session: ui.Session.new(size) }
}

pub fn Player.day(self) -> Game { @state.game }

// The text on the screen.
pub fn Player.look(edit self) -> Text {
  edit state = @state
  @session
    .render((edit provider) => with ui.View = edit provider { view.show(edit state, :true_color) })
    .text()
}

// Sends these bytes all at once, as a paste or an arrow key does, and returns the text on the
// screen.
pub fn Player.send(edit self, bytes: Str) -> Text {
  @session.send_keys(bytes)
  @look()
}

// Presses these keys, with a pause before each, and returns the text on the screen. The usual pause
// is so long that no key is taken to be held down.
pub fn Player.press(edit self, keys: Str, pause: Duration = 3s) -> Text {
  for key in keys.chars {
    @session.advance(pause)
    _ = @send("{key}")
  }

  @look()
}

// The text on the screen after these keys, from the start of a day.
pub fn screen_after(keys: Str, mansion: MansionNumber = 7) -> Text {
  var player = Player(mansion)
  player.press(keys)
}

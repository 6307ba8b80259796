// wrecking-ball [--mansion N]
//
// Runs the game on the terminal until the player quits.
import cli
import io
import screen_io { ScreenIo }
import terminal
import extra/term_ui as ui
import ./app { App, MansionNumber }
import ./view

// Salvage what you can from a condemned mansion before dusk.
data Options {
  mansion: MansionNumber?,  // play this mansion, and not a random one
}

Options is cli.Cli { mansion as "-m --mansion N" }

// A random mansion has a number below this, so that it's easy to note down.
const random_mansions = 100_000

// How long the program has to finish after a signal such as SIGTERM.
const time_to_stop = 5s

// Takes over the terminal, runs the view until it ends, and then puts the terminal back.
fn run_on_screen(edit app: App) -> ui.Ending {
  options = ui.Options { uses_mouse: false }
  (ending, received) = terminal.full_screen(time_to_stop, screen => with ScreenIo = screen.io() {
    palette = ScreenIo.palette()
    ui.run(edit app, options, (edit draft, edit provider) => with ui.View = edit provider {
      view.show(edit draft, palette)
    })
  })

  // If a signal stopped the program, it exits by that signal once main has returned.
  if received is some(signal) { Signals.exit_with_signal(signal) }
  ending
}

fn main() -> u8 {
  options = cli.read<Options>("wrecking-ball") catch e { return cli.report(e) }
  var app = App.new(options.mansion else u32(Random.below(random_mansions)))
  app.dialog = :help
  ending = run_on_screen(edit app) catch e {
    return io.report(1, "wrecking-ball: can't use the terminal: {e}")
  }

  match ending {
    :quit => 0
    :interrupted => 130  // as a shell reports Ctrl-C
  }
}

// These tests run the real main on a fake terminal. Time is simulated, so waiting takes no time.
import sockets { FakeSignals }
import system { FakeEnv, FakeLog, FakeStdin, FakeStdout }
import unix { FakeTerminal }
import extra/tui

with Env = FakeEnv.new(),
  Log = FakeLog.new(),
  Signals = FakeSignals.new(),
  Stdin = FakeStdin { input: [], stays_open: true },
  Stdout, Console = FakeStdout.new(),
  Terminal = FakeTerminal.new()

test "q quits, and the terminal is put back" {
  // If the q were lost, the program would rightly keep running.
  run_as_written()
  Stdin.after(1s, "\r")
  Stdin.after(2s, "q")
  expect main() == 0 and Terminal.mode is :normal
  expect Stdout.out.contains("Your cart")
}

test "during a day, q and then y is a success, and Ctrl-C needs no answer" {
  run_as_written()
  (key, code) = each(("y", 0), ("\x03", 130))
  Env.arguments = ["--mansion", "62"]
  Stdin.after(1s, "\rllklllkhpc")
  Stdin.after(2s, "q")
  Stdin.after(3s, key)
  expect main() == code and last_screen().text().contains("Quit?")
}

test "--mansion chooses the mansion, and has to be a number in range" {
  run_as_written()
  Env.arguments = ["--mansion", "4294967296"]
  expect main() == 2

  Env.arguments = ["--mansion", "4294967295"]
  Stdin.after(1s, "\r")
  Stdin.after(2s, "q")
  expect main() == 0 and Stdout.out.contains("No. 4294967295")
}

// The game's screen, just before the terminal was put back.
fn last_screen() -> tui.Frame {
  (drawn, _) = Stdout.out.cut_bytes("\x1b[?1049l")
  var screen = tui.Pane.new(80, 24, 0)
  _ = screen.push(drawn)
  screen.frame(0)
}

test "Escape and ? each close the help, and mansion 0 comes after the last" {
  run_as_written()
  (keys, is_help_open, shown) = each(
    ("", false, "No. 4294967295"),
    ("?", true, "Before the Wrecking Ball"),
    ("??", false, "No. 4294967295"),
    ("??eyn", false, " No. 0 "),
    ("??eyn", false, "Careful Hob says there's £1,360 in this house"),
  )

  Env.arguments = ["-m", "4294967295"]
  Stdin.after(1s, "\x1b")
  for at, key in keys.char_list() { Stdin.after(2s + 1s * at, "{key}") }
  Stdin.after(10s, "\x03")
  _ = main()

  text = last_screen().text()
  expect text.contains("Press Enter to play.") == is_help_open and text.contains(shown)
}

test "with NO_COLOR set, the picture still shows the three gold pieces" {
  run_as_written()
  Env.vars["NO_COLOR"] = "1"
  Env.arguments = ["--mansion", "7"]
  Stdin.after(1s, "\r")
  Stdin.after(2s, "q")
  expect main() == 0

  expect last_screen().runs().all(row => row.all(run => run.style.color == :usual))
  expect last_screen().text().lines()[1..19].sum(line => line.count("£")) == 3
}

test "with NO_COLOR set, the picture still shows a stack" {
  run_as_written()
  Env.vars["NO_COLOR"] = "1"
  Env.arguments = ["--mansion", "68"]
  Stdin.after(1s, "\r")
  Stdin.after(2s, "lpd")
  Stdin.after(3s, "qy")
  expect main() == 0 and last_screen().text().count("#") == 1
}

test "with 16 or 256 colors, the roofs, the walls and the cart can be seen, early and late" {
  run_as_written()
  (waits, time) = each((0, "8:00"), (540, "17:00"))
  Env.vars["TERM"] = each("xterm", "screen", "linux", "xterm-256color")
  Env.arguments = ["--mansion", "62"]
  Stdin.after(1s, "\r" + " ".repeat(waits))
  Stdin.after(2s, "\x03")
  _ = main()

  expect last_screen().text().starts_with(time) and last_screen().text().count("▒▒▒▒▒") == 12
  for row in last_screen().runs()[1..18] {
    for run in row {
      expect run.text.is_blank() or run.style.color != run.style.background
    }
  }
}

test "Ctrl-C isn't a success" {
  run_as_written()
  Stdin.after(1s, "\x03")
  expect main() == 130
}

test "the terminal is put back after SIGTERM" {
  run_as_written()  // If the signal were lost, the program would rightly keep running.
  Signals.after(1s, :term)
  _ = main()
  expect Terminal.mode is :normal and Signals.exit_signal == :term
}

test "it says so if there's no terminal" {
  Terminal.attached = false
  expect main() == 1 and Log.lines.any(line => line.contains("can't use the terminal"))
}

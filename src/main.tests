// These tests run the real main on a fake terminal. Time is simulated, so waiting takes no time.
import sockets { FakeSignals }
import system { FakeEnv, FakeLog, FakeStdin, FakeStdout }
import unix { FakeTerminal }

with Env = FakeEnv.new(),
  Log = FakeLog.new(),
  Signals = FakeSignals.new(),
  Stdin = FakeStdin { input: [], stays_open: true },
  Stdout, Console = FakeStdout.new(),
  Terminal = FakeTerminal.new()

test "q and y quit, and the terminal is put back" {
  // If a key were lost, the program would rightly keep running.
  run_as_written()
  Stdin.after(1s, "\r\r ")
  Stdin.after(2s, "qy")
  expect main() == 0 and Terminal.mode is :normal
  expect Stdout.out.contains("Space flip")
}

test "q on the title screen exits at once" {
  run_as_written()
  Stdin.after(1s, "q")
  expect main() == 0
}

test "Ctrl-C isn't a success, and doesn't wait for a question to be answered" {
  run_as_written()
  Stdin.after(1s, each("\x03", "\r\rq\x03", "\r\rr\x03"))
  expect main() == 130
}

test "a game that was playing comes back from Ctrl-Z paused" {
  run_as_written()
  Stdin.after(1s, "\r\r")
  Stdin.after(2s, "\x1a")
  Stdin.after(5s, "\x03")
  expect main() == 130 and Stdout.out.contains("Paused")

  // It gave the screen back to the shell at Ctrl-Z, and again at the end.
  expect Stdout.out.utf8_lossy().count("\x1b[?1049l") == 2
}

test "the terminal is put back after SIGTERM" {
  run_as_written()  // If the signal were lost, the program would rightly keep running.
  Signals.after(1s, :term)
  _ = main()
  expect Terminal.mode is :normal and Signals.exit_signal == :term
}

test "it says so if there's no terminal" {
  Terminal.attached = false
  expect main() == 1 and Log.lines.any(line => line.contains("can't use the terminal"))
}

// Types into the built program, PROGRAM, on a terminal of its own, and checks what it draws.
//
// It gets through one question and is caught at the next. src/view.tests has the whole screens.
import exec
import net
import settings
import tasks
import extra/tui

// Plays the program's output on `screen`, which is a terminal emulator, until that shows `text`.
fn wait_for(terminal: net.Conn, edit screen: tui.Pane, text: Str) {
  while not screen.frame(0).text().contains(text) {
    output = tasks.limit_waits(10s, () => terminal.next()) catch _ { none }
    _ = screen.push(output else panic("it didn't show {text}, but {screen.frame(0).text()}"))
  }
}

fn main() {
  program = settings.program("PROGRAM") else panic("PROGRAM isn't set")
  options = exec.Start {
    input: :terminal,
    output: :terminal,
    rows: 24,
    columns: 80,
    input_permit: exec.any_input(),
  }

  :started(child) = exec.start("{program} 0", options) else panic("it didn't start")
  terminal = Exec.stream(child, :input) else panic("it has no terminal")
  var screen = tui.Pane.new(80, 24, 0)
  wait_for(terminal, edit screen, "Brackby")
  terminal.add("\rthe Drowned Rat in Culver until 2:30 with Old Tom\r".bytes)
  wait_for(terminal, edit screen, "Question 2 of 14")

  // A long paste is read at every key, so it mustn't stall the screen.
  terminal.add("\x1b[200~{"a very long story and ".repeat(1000)}never\x1b[201~\r".bytes)
  wait_for(terminal, edit screen, "Tell me what did happen")

  // This preview takes two pages, so the first Enter does nothing.
  terminal.add("\x15\x1b[200~{"the inn ".repeat(120)}until dawn, alone\x1b[201~\r".bytes)
  wait_for(terminal, edit screen, "Read on first")
  terminal.add("\x1b[B".bytes)
  wait_for(terminal, edit screen, "read again")
  terminal.add("\r".bytes)

  // He quotes all of it, so End scrolls to his last words.
  wait_for(terminal, edit screen, "Caught at question 2")
  terminal.add("\x1b[F".bytes)
  wait_for(terminal, edit screen, "You're under arrest")

  // Typing on leaves the accusation there, with Home to show it, until Ctrl-R.
  terminal.add("no, not quite right\r\x1b[H".bytes)
  wait_for(terminal, edit screen, "He puts down his pen")
  terminal.add("\x12".bytes)
  wait_for(terminal, edit screen, "Question 1 of 14")
  terminal.add("Ashwick until 3 with Tom\r".bytes)
  wait_for(terminal, edit screen, "Caught at question 1")
  terminal.add("\x11".bytes)

  // Read to the end, since it can't end while the terminal's buffer is full.
  while tasks.limit_waits(10s, () => terminal.next()) is not none {}
  if not exec.wait_for_end(child) is :exited(0) { panic("it didn't end cleanly") }
}

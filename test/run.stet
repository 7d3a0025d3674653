// Types into the built program, PROGRAM, on a terminal of its own, and checks what it draws.
//
// It gets through one question and is caught at the next. src/view.tests has the whole screens.
import ./program { Program }

fn main() {
  var program = Program.start(night: 0)
  program.wait_for("Brackby")
  program.press("\rthe Drowned Rat in Culver until 2:30 with Old Tom\r")
  program.wait_for("Question 2 of 14")

  // A long paste is read at every key, so it mustn't stall the screen.
  program.press("\x1b[200~{"a very long story and ".repeat(1000)}never\x1b[201~\r")
  program.wait_for("Tell me what did happen")

  // This preview takes two pages, so the first Enter does nothing.
  program.press("\x15\x1b[200~{"the inn ".repeat(120)}until dawn, alone\x1b[201~\r")
  program.wait_for("Read on first")
  program.press("\x1b[B")
  program.wait_for("read again")
  program.press("\r")

  // He quotes all of it, so End scrolls to his last words.
  program.wait_for("Caught at question 2")
  program.press("\x1b[F")
  program.wait_for("You're under arrest")

  // Typing on leaves the accusation there, with Home to show it, until Ctrl-R.
  program.press("no, not quite right\r\x1b[H")
  program.wait_for("He puts down his pen")
  program.press("\x12")
  program.wait_for("Question 1 of 14")
  program.press("Ashwick until 3 with Tom\r")
  program.wait_for("Caught at question 1")
  program.quit()
}

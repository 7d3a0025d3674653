// alibi [--inspector] [NIGHT]
//
// An Alibi in the Fog: invent a smuggler's night, and have it survive a customs officer.
import cli
import io
import screen_io { ScreenIo }
import terminal
import extra/term_ui as ui
import ./app { App, random_night }
import ./view

// Invent an alibi, one answer at a time.
data Options {
  night: Int?,      // replay the night with this number
  inspector: Bool,  // face the Inspector, who wants the whole night
}

Options is cli.Cli { night as "NIGHT" }

// How long the program has to finish after a signal such as SIGTERM.
const time_to_stop = 5s

// Takes over the terminal, runs the view until it ends, and then puts the terminal back.
fn run_on_screen(edit app: App) -> ui.Ending {
  (ending, received) = terminal.full_screen(time_to_stop, screen => with ScreenIo = screen.io() {
    ui.run(edit app, (edit draft, edit provider) => with ui.View = edit provider {
      view.show(edit draft)
    })
  })

  // If a signal stopped the program, it exits by that signal once main has returned.
  if received is some(signal) { Signals.exit_with_signal(signal) }
  ending
}

fn main() -> u8 {
  options = cli.read<Options>("alibi") catch e { return cli.report(e) }
  var app = App.new(
    options.night else random_night(),
    if options.inspector { :inspector } else { :officer },
  )
  ending = run_on_screen(edit app) catch e {
    return io.report(1, "alibi: can't use the terminal: {e}")
  }

  match ending {
    :quit => 0
    :interrupted => 130  // as a shell reports Ctrl-C
  }
}

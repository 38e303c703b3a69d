// tipwizard FILE
//
// Finds a robot tool's tip from typed wrist poses, and keeps them and the results in FILE.
import cli
import io
import json
import screen_io { ScreenIo }
import terminal
import extra/term_ui as ui
import ./app { App }
import ./record { Tolerance, default_tolerance }
import ./storage
import ./view

// Finds a robot tool's tip from typed wrist poses.
data Options {
  file: cli.File,                            // the tool's logbook, which is created if it's missing
  tolerance: Tolerance = default_tolerance,  // how far a touch may miss, in mm
}

Options is cli.Cli { file as "FILE", tolerance as "--tolerance MM" }

// The wizard's tolerance is the one on the command line.
claim before App.new(_, tolerance, _) {
  any cli.read<Options>(_, _, _, _, _) returned options { tolerance == options.tolerance }
}

// Nothing is saved except by the view, whose claims say what each key may save.
claim never uses files except [storage.load, storage.commit]
claim never uses storage.commit except [view.show]

// How long the program has to finish after a signal such as SIGTERM.
const time_to_stop = 5s

// Takes over the terminal, runs the view until it ends, and then puts the terminal back.
fn run_on_screen(edit app: App) -> ui.Ending {
  (ending, received) = terminal.full_screen(time_to_stop, screen => with ScreenIo = screen.io() {
    ui.run(edit app, (edit draft, edit provider) => with ui.View = edit provider {
      view.show(edit draft)
    })
  })

  // If a signal stopped the program, it exits by that signal once main has returned.
  if received is some(signal) { Signals.exit_with_signal(signal) }
  ending
}

fn main() -> u8 {
  options = cli.read<Options>("tipwizard") catch e { return cli.report(e) }
  file = options.file.path()
  logbook = storage.load(file) catch problem {
    return match problem {
      io.Error(e) => io.report(1, "tipwizard: {e}")
      json.Error(e) => io.report(1, "tipwizard: that file doesn't hold a logbook: {e}")
    }
  }

  var app = App(file, options.tolerance, logbook)
  ending = run_on_screen(edit app) catch e {
    return io.report(1, "tipwizard: can't use the terminal: {e}")
  }

  match ending {
    :quit => 0
    :interrupted => 130  // as a shell reports Ctrl-C
  }
}

// tipwizard FILE
//
// Finds a robot tool's tip from typed wrist poses, and keeps them and the results in FILE.
import cli
import io
import json
import screen_io { ScreenIo }
import system
import terminal
import extra/term_ui as ui
import ./app { App }
import ./formats { Format }
import ./logbook { Logbook }
import ./printing
import ./record { Tolerance }
import ./storage
import ./view

// Finds a robot tool's tip from typed wrist poses.
data Options {
  file: cli.File,         // the tool's logbook, which is created if it's missing
  format: Format?,        // how your robot writes a pose (default: as last used, or rpy)
  tolerance: Tolerance?,  // how far a touch may miss, in mm (default: as last used, or 1)
  print: Bool,            // print the tip in use, and exit
}

Options is cli.Cli {
  file as "FILE", format as "--format NAME", tolerance as "--tolerance MM"
}

// The wizard's format and tolerance are those on the command line, or else the file's.
claim before App.new(_, chosen, logbook) {
  any cli.read<Options>(_, _, _, _, _) returned options {
    stored = logbook.preferences
    chosen.tolerance == (options.tolerance else stored.tolerance)
      and chosen.format == (options.format else logbook.in_progress.format() else stored.format)
  }
}

// Nothing is saved except by the view, whose claims say what each key may save.
claim never uses files except [storage.load, storage.commit]
claim never uses storage.commit except [view.show]

// All that's printed is the line for the latest tip in the file, in the format that's asked for.
claim before Console.print(printed) {
  last cli.read<Options>(_, _, _, _, _) returned options
    and last storage.load returned logbook
    and logbook.calibrations.last() is some(latest)
    and printed == printing.line(latest.tip, options.format else logbook.preferences.format)
}

// How long the program has to finish after a signal such as SIGTERM.
const time_to_stop = 5s

// Takes over the terminal, runs the view until it ends, and then puts the terminal back.
fn run_on_screen(edit app: App) -> ui.Ending {
  (ending, received) = terminal.full_screen(time_to_stop, screen => with ScreenIo = screen.io() {
    ui.run(edit app, (edit draft, edit provider) => with ui.View = edit provider {
      view.show(edit draft)
    })
  })

  // If a signal stopped the program, it exits by that signal once main has returned.
  if received is some(signal) { Signals.exit_with_signal(signal) }
  ending
}

fn print_tip(logbook: Logbook, format: Format) -> u8 {
  tip = printing.tip_in_use(logbook) catch reason {
    return io.report(1, "tipwizard: {reason.message()}")
  }

  Console.print(printing.line(tip, format))
  0
}

fn main() -> u8 {
  // Printing never opens the wizard, and so never writes the file.
  claim before run_on_screen(_) {
    last cli.read<Options>(_, _, _, _, _) returned given and not given.print
  }

  options = cli.read<Options>("tipwizard") catch e { return cli.report(e) }
  file = options.file.path()
  logbook = storage.load(file) catch problem {
    return match problem {
      io.Error(e) => io.report(1, "tipwizard: {e}")
      json.Error(e) => io.report(1, "tipwizard: that file doesn't hold a logbook: {e}")
    }
  }

  if options.print {
    return print_tip(logbook, options.format else logbook.preferences.format)
  }

  preferences = logbook.choose(options.format, options.tolerance) catch refusal {
    return io.report(2, "tipwizard: {system.unquoted_line(refusal.message())}")
  }

  var app = App(file, preferences, logbook)
  ending = run_on_screen(edit app) catch e {
    return io.report(1, "tipwizard: can't use the terminal: {e}")
  }

  match ending {
    :quit => 0
    :interrupted => 130  // as a shell reports Ctrl-C
  }
}

// covered FILE...
//
// Loads a supplier's ledger, and helps a clerk find what a payment covered.
import cli
import io
import screen_io { ScreenIo }
import system
import terminal
import extra/term_ui as ui
import ./app { App }
import ./file_error
import ./ledger { Ledger }
import ./ledger_builder { LedgerBuilder }
import ./ledger_file
import ./question { Question }
import ./search
import ./sizes
import ./view

// Finds which open invoices and credit notes add up to a payment. Name one file or several, to work
// on all of their documents and payments together. Each FILE is CSV, with the columns type,
// reference, date and amount, and optionally discount, discount_by and currency.
data Options {
  files: Files,
  supplier: Text?,          // address the explanation to this name
  memory: Megabytes = 512,  // cut a search short once its tables pass this size
}

Options is cli.Cli {
  files as "FILE", supplier as "--supplier NAME", memory as "--memory MB"
}

fn Options.max_bytes(self) -> Size { @memory << 20 }

type Files = List<cli.File> where it.size > 0
type Megabytes = Int where 1 <= it <= 1 << 30

// With no options, the search isn't cut short on a ledger of a size that README.md promises.
pub proof fn default_memory_is_enough(question: Question, files: Files) {
  require sizes.is_promised(question)
  claim if search.search(question, Options { files, supplier: none }.max_bytes()) returns outcome {
    outcome is :finished(_)
  }
}

// How long the program has to finish after a signal such as SIGTERM.
const time_to_stop = 5s

// Takes over the terminal, runs the view until it ends, and then puts the terminal back.
fn run_on_screen(edit app: App) -> ui.Ending {
  (ending, received) = terminal.full_screen(time_to_stop, screen => with ScreenIo = screen.io() {
    ui.run(
      edit app,
      ui.Options { theme: view.theme },
      (edit draft, edit provider) => with ui.View = edit provider { view.show(edit draft) },
    )
  })

  // If a signal stopped the program, it exits by that signal once main has returned.
  if received is some(signal) { Signals.exit_with_signal(signal) }
  ending
}

// One of several files can't be used. The message names it as it was typed.
type BadFile { message: Text }

fn load(files: [cli.File]) -> Ledger {
  // No file is passed over. There's a ledger only if each was read, and its text was accepted.
  claim if succeeds {
    every file in files {
      any io.read_text(path, _) returned text {
        path == file.path() and any ledger_file.read_into(_, added) returned _ { added == text }
      }
    }
  }

  var builder = LedgerBuilder.new()
  for file in files {
    ledger_file.read_into(edit builder, io.read_text(file.path())) catch e {
      if files.size == 1 { fail e }
      message = match e {
        io.Error(reason) => reason.unquoted()
        file_error.Error(reason) => "{file.text()}: {reason.message()}"
      }

      fail BadFile { message }
    }
  }

  builder.finish()
}

fn print(text: Str) -> u8 {
  io.write_stdout(text) catch e {
    return io.report(1, "covered: can't print the explanation: {e}")
  }

  0
}

fn main() -> u8 {
  // Every answer comes from loading all the named files. If that fails, the clerk is told.
  claim before App.new(ledger, _, _) {
    any cli.read<Options>(_, _, _, _, _) returned named {
      any load(files) returned loaded { files == named.files and loaded == ledger }
    }
  }

  claim after load(_) failed _ {
    result == 1 and io.report called and run_on_screen never called and print never called
  }

  options = cli.read<Options>("covered") catch e { return cli.report(e) }
  loaded = load(options.files) catch e {
    return match e {
      io.Error(reason) => io.report(1, "covered: {reason}")
      file_error.Error(reason) => io.report(1, "covered: {system.unquoted_line(reason.message())}")
      BadFile(bad) => io.report(1, "covered: {system.unquoted_line(bad.message)}")
    }
  }

  var app = App.new(loaded, options.max_bytes(), options.supplier)

  // The screen goes to the terminal even if the explanation is going to a file or a printer.
  ending = terminal.take_over_output(() => run_on_screen(edit app)) catch e {
    return io.report(1, "covered: can't use the terminal: {e}")
  }

  match ending {
    :quit => if app.to_print is some(text) { print(text) } else { 0 }
    :interrupted => 130  // as a shell reports Ctrl-C
  }
}

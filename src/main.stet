// logshape LOG
//
// Steps through a log as its lines are grouped into templates.
import cli
import io
import screen_io { ScreenIo }
import terminal
import extra/term_ui as ui
import ./app { App }
import ./fields
import ./grouping { Rules, default_threshold }
import ./log
import ./saving { Files }
import ./shape { Splitting }
import ./template { Percent }
import ./view

// Steps through LOG as its lines are grouped into templates.
data Options {
  log: cli.File,
  out: cli.File?,                          // where s saves the templates (default: templates.json)
  fields: Bool,                            // start with fields on, for JSON and key=value logs
  protect: List<Word>,                     // never merge lines that differ in WORD
  protect_field: List<Key>,                // protect a field as P does, with --fields implied
  threshold: Percent = default_threshold,  // the score that a merge takes
}

type Word = Text where log.is_word_between_spaces(it), "must be one word, with no spaces"
type Key = Text where fields.is_word_between_signs(it), "must be one word, with no spaces or signs"

Options is cli.Cli {
  log as "LOG",
  out as "-o --out FILE",
  protect as "-p --protect WORD",
  protect_field as "--protect-field KEY",
  threshold as "-t --threshold PERCENT"
}

// The session starts with just the rules that the command line gave, and the lines of its log.
claim before run_on_screen(app, files) {
  any cli.read<Options>(_, _, _, _, _) returned options {
    options.asks_for(app.grouping.rules)
      and files.log == options.log.path()
      and if options.out is some(out) { files.out == out.path() }
  }
}

claim before run_on_screen(app, files) {
  any io.read(path, _) returned bytes {
    path == files.log and app.grouping.lines == log.read_lines(bytes)
  }
}

// Only a save writes anything, and only the screen starts one.
claim never uses files except [files.read, saving.save]

claim never uses saving.save except [run_on_screen]

spec fn Options.asks_for(self, rules: Rules) -> Bool {
  rules.threshold == @threshold
    and (rules.splitting is :at_signs) == (@fields or @protect_field.size > 0)
    and (every key in @protect_field { rules.protected_fields.has(key) })
    and (every key in rules.protected_fields {
      any asked in @protect_field { asked == key }
    })
    and (every word in @protect { rules.protected.has(word) })
    and every word in rules.protected {
      any asked in @protect { asked == word }
    }
}

fn Options.splitting(self) -> Splitting {
  if @fields or not @protect_field.is_empty() { :at_signs } else { :at_spaces }
}

// Returns a --protect that could never match, since signs split it.
fn Options.split_word(self) -> Str? {
  if @splitting() is :at_spaces { return none }
  @protect.first_where(word => not fields.is_word_between_signs(word))
}

// How long the program has to finish after a signal such as SIGTERM.
const time_to_stop = 5s

// `ui.run` would copy the whole log at every key, so this runs the view without its undo.
fn run_on_screen(edit app: App, files: Files) -> ui.Ending {
  // Nothing swaps the session or its files for others.
  claim never uses Files.new
  claim never uses App.new

  (ending, received) = terminal.full_screen(time_to_stop, screen => with ScreenIo = screen.io() {
    options = ui.Options { theme: view.theme, uses_mouse: false }
    ui.run_without_undo(options, (edit provider) => with ui.View = edit provider {
      view.show(edit app, files)
    })
  })

  // If a signal stopped the program, it exits by that signal once main has returned.
  if received is some(signal) { Signals.exit_with_signal(signal) }
  ending
}

fn main() -> u8 {
  options = cli.read<Options>("logshape") catch e { return cli.report(e) }
  if options.split_word() is some(word) {
    return cli.report(cli.invalid("logshape", "--protect {word} isn't one word with --fields"))
  }

  lines = log.read_lines(io.read(options.log.path())) catch e {
    return io.report(1, "logshape: can't read the log: {e}")
  }

  if lines.is_empty() { return io.report(1, "logshape: the log has no lines") }

  var app = App.new(lines, Rules {
    threshold: options.threshold,
    protected: Set.of(options.protect.map(word => copy word[..])),
    protected_fields: Set.of(options.protect_field.map(key => copy key[..])),
    splitting: options.splitting(),
  })

  out: Path = if options.out is some(file) { file.path() } else { "templates.json" }
  ending = run_on_screen(edit app, Files(options.log.path(), out)) catch e {
    return io.report(1, "logshape: can't use the terminal: {e}")
  }

  match ending {
    :quit => 0
    :interrupted => 130  // as a shell reports Ctrl-C
  }
}

// untangle COMMAND FILE
//
// Reads a list of style rules, and answers one question about it.
import cli
import io
import system
import ./difference
import ./parser
import ./report
import ./selector { State }
import ./sheet { Sheet, Style }
import ./survey { Survey }

// Untangles overlapping style rules. FILE is a list of rules, or - for standard input.
data Options { command: Command }

type Command =
  | report(file: cli.FileOrDash)                        // run dead, diff and shorten
  | dead(file: cli.FileOrDash)                          // list the rules that never win
  | diff(file: cli.FileOrDash, styles: List<Text>)      // compare these styles, or else all of them
  | shorten(file: cli.FileOrDash)                       // print a shorter list that means the same
  | show(file: cli.FileOrDash, conditions: List<Text>)  // show the styles with these conditions on

Options is cli.Cli { command as "COMMAND" }

// Each case holds the message for the user.
type Failure = bad_sheet(Text) | bad_request(Text)

fn read_sheet(file: cli.FileOrDash) -> Sheet {
  bytes = io.reader_or_stdin(file.path()).read_all() catch e { fail Failure.bad_request("{e}") }
  text = bytes.utf8() else fail Failure.bad_sheet("{file.text()} isn't UTF-8 text")
  parser.parse(text) catch e {
    fail Failure.bad_sheet("{file.text()}:{e.line}:{e.column}: {e.message}")
  }
}

fn state_named(sheet: Sheet, names: [Text]) -> State {
  var state = u32(0)
  for name in names {
    condition =
      sheet.conditions.find(name) else fail Failure.bad_request("there's no condition {name}")

    state |= selector.bit(condition)
  }

  if not sheet.allowed().has(state) {
    fail Failure.bad_request("the sheet's constraints don't allow that state")
  }

  state
}

fn styles_named(sheet: Sheet, names: [Text]) -> List<Style> {
  if names.is_empty() { return sheet.all_styles() }
  var styles = List<Style>()
  for name in names {
    style = sheet.styles.find(name) else fail Failure.bad_request("there's no style {name}")
    if not styles.has(style) { styles.push(style) }
  }

  if styles.size == 1 {
    fail Failure.bad_request("name at least two styles, or none")
  }

  styles
}

fn answer(command: Command, print: fn([u8]) fails io.Error) {
  match command {
    :report(file) => report.everything(Survey.new(read_sheet(file)), print)
    :dead(file) => print(report.dead_rules(Survey.new(read_sheet(file))))
    :diff(file, styles) => {
      sheet = read_sheet(file)
      chosen = styles_named(sheet, styles)
      survey = Survey.new(sheet)
      report.differences(survey, difference.compare_all(survey, chosen), print)
    }
    :shorten(file) => print(report.shortened(Survey.new(read_sheet(file))))
    :show(file, conditions) => {
      sheet = read_sheet(file)
      print(report.state_table(sheet, state_named(sheet, conditions)))
    }
  }
}

fn report_error(exit_code: u8, message: Str) -> u8 {
  io.report(exit_code, "untangle: {system.unquoted_line(message)}")
}

fn main() -> u8 {
  options = cli.read<Options>("untangle") catch e { return cli.report(e) }
  io.with_stdout(print => answer(options.command, print)) catch failure {
    return match failure {
      Failure(:bad_sheet(message)) => report_error(1, message)
      Failure(:bad_request(message)) => report_error(2, message)
      io.Error(e) => report_error(3, "the output is incomplete: {e.text()}")
    }
  }

  0
}

// untangle COMMAND FILE...
//
// Reads a list of style rules, and answers one question about it, or compares two such lists.
import cli
import io
import parallel
import system
import ./alignment
import ./changes
import ./difference
import ./parser
import ./report
import ./selector { State, max_conditions }
import ./sheet { Sheet, Style }
import ./survey { Survey }

// Untangles overlapping style rules. FILE is a list of rules, or - for standard input.
data Options { command: Command }

type Command =
  | report(file: cli.FileOrDash)                        // run dead, diff and shorten
  | dead(file: cli.FileOrDash)                          // list the rules that never win
  | diff(file: cli.FileOrDash, styles: List<Text>)      // compare these styles, or else all of them
  | shorten(file: cli.FileOrDash)                       // print a shorter list that means the same
  | show(file: cli.FileOrDash, conditions: List<Text>)  // show the styles with these conditions on
  // say what changed, with renames such as cta=primary
  | compare(old: cli.FileOrDash, new: cli.FileOrDash, renames: List<Text>)

Options is cli.Cli { command as "COMMAND" }

// Each case holds the message for the user.
type Failure = bad_sheet(Text) | bad_request(Text)

fn read_sheet(file: cli.FileOrDash) -> Sheet {
  bytes = io.reader_or_stdin(file.path()).read_all() catch e { fail Failure.bad_request("{e}") }
  text = bytes.utf8() else fail Failure.bad_sheet("{file.text()} isn't UTF-8 text")
  parser.parse(text) catch e {
    fail Failure.bad_sheet("{file.text()}:{e.line}:{e.column}: {e.message}")
  }
}

fn state_named(sheet: Sheet, names: [Text]) -> State {
  var state = u32(0)
  for name in names {
    condition =
      sheet.conditions.find(name) else fail Failure.bad_request("there's no condition {name}")

    state |= selector.bit(condition)
  }

  if not sheet.allowed().has(state) {
    fail Failure.bad_request("the sheet's constraints don't allow that state")
  }

  state
}

fn styles_named(sheet: Sheet, names: [Text]) -> List<Style> {
  if names.is_empty() { return sheet.all_styles() }
  var styles = List<Style>()
  for name in names {
    style = sheet.styles.find(name) else fail Failure.bad_request("there's no style {name}")
    if not styles.has(style) { styles.push(style) }
  }

  if styles.size == 1 {
    fail Failure.bad_request("name at least two styles, or none")
  }

  styles
}

// Returns the new name of each old style that's renamed.
fn read_renames(written: [Text]) -> Map<Text, Text> {
  var renames = Map<Text, Text>()
  for rename in written {
    names = rename.split('=').list()
    if names.size != 2 or names.has("") {
      fail Failure.bad_request("`{rename}` isn't a rename, such as cta=primary")
    }

    if renames.has(names[0]) {
      fail Failure.bad_request("{rename}: {names[0]} is already renamed")
    }

    renames[names[0]] = names[1]
  }

  renames
}

// Returns the new style, if any, that each old one is compared with.
fn partners_named(before: Sheet, after: Sheet, renames: Map<Text, Text>) -> List<Style?> {
  for name, partner in renames {
    if not before.styles.has(name) {
      fail Failure.bad_request("{name}={partner}: the old file has no style {name}")
    }

    if not after.styles.has(partner) {
      fail Failure.bad_request("{name}={partner}: the new file has no style {partner}")
    }
  }

  before.styles.map(name => Style(try after.styles.find(renames.get(name) else name)))
}

// Returns whether anything changed.
fn compare(
  old_file: cli.FileOrDash,
  new_file: cli.FileOrDash,
  written_renames: [Text],
  print: fn([u8]) fails io.Error,
) -> Bool {
  if old_file.path() is none and new_file.path() is none {
    fail Failure.bad_request("only one of the files can be -")
  }

  renames = read_renames(written_renames)
  (old_sheet, new_sheet) = (read_sheet(old_file), read_sheet(new_file))
  partners = partners_named(old_sheet, new_sheet, renames)
  (first, second) = alignment.align(old_sheet, new_sheet) else fail Failure.bad_request(
    "the files can have at most {max_conditions} conditions between them"
  )

  (before, after) = parallel.both_complete(() => Survey.new(first), () => Survey.new(second))
  found = changes.find(before, after, partners)
  report.changes(before, after, found, print)
  not found.is_empty()
}

// Returns the exit code.
fn answer(command: Command, print: fn([u8]) fails io.Error) -> u8 {
  match command {
    :report(file) => report.everything(Survey.new(read_sheet(file)), print)
    :dead(file) => print(report.dead_rules(Survey.new(read_sheet(file))))
    :diff(file, styles) => {
      sheet = read_sheet(file)
      chosen = styles_named(sheet, styles)
      survey = Survey.new(sheet)
      report.differences(survey, difference.compare_all(survey, chosen), print)
    }
    :shorten(file) => print(report.shortened(Survey.new(read_sheet(file))))
    :show(file, conditions) => {
      sheet = read_sheet(file)
      print(report.state_table(sheet, state_named(sheet, conditions)))
    }
    :compare(old_file, new_file, renames) => if compare(old_file, new_file, renames, print) {
      return 4
    }
  }

  0
}

fn report_error(exit_code: u8, message: Str) -> u8 {
  io.report(exit_code, "untangle: {system.unquoted_line(message)}")
}

fn main() -> u8 {
  options = cli.read<Options>("untangle") catch e { return cli.report(e) }
  var exit_code = u8(0)
  io.with_stdout(print => { exit_code = answer(options.command, print) }) catch failure {
    return match failure {
      Failure(:bad_sheet(message)) => report_error(1, message)
      Failure(:bad_request(message)) => report_error(2, message)
      io.Error(e) => report_error(3, "the output is incomplete: {e.text()}")
    }
  }

  exit_code
}

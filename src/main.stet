// Reads a university's books as JSON, and prints each award's settlement.
//
// It exits with 1 for a mistake in the books, or an award or invoices that aren't in them, with 2
// for a wrong or repeated option or input that can't be read, and with 3 if output was lost.

import cli
import io
import json
import system
import unix { Stderr }
import ./overhead/overhead { Books, Settlement }
import ./report

// Replaces provisional overhead rates with final ones. Reads the books from FILE or standard input.
data Options {
  file: cli.File? = none,
  award: Text? = none,    // show how this one award's figures were reached
  json: Bool = false,     // print every figure and each expense's charge, as JSON
  years: Bool = false,    // show what's billable, invoiced and due for each fiscal year
  to_send: Bool = false,  // list the invoices to send for the years whose rates are final
}

Options is cli.Cli { file as "FILE", award as "--award ID" }

// std/cli's `reject_repeats` lets a flag be repeated, so this reads the arguments itself. A value
// that looks like an option has to be joined to its own, so it's never taken for one.
fn read_options() -> Options {
  var given = Set<Text>()
  for argument in Env.args() {
    if argument == "--" { break }
    name: Str = if argument == "-h" { "--help" } else { argument.cut('=').0 }
    if name.starts_with("--") and not given.add(name) {
      fail cli.invalid("overhead", "{system.unquoted_line(name)} was given twice")
    }
  }

  // std/cli would exit with 101 if its help were lost.
  cli.read<Options>("overhead", prints_help: false)
}

data NoSuchAward { id: Text }

NoSuchAward is Shown {
  fn text(self) -> Text { "there's no award {@id}" }
}

data NoInvoices { option: Text }

NoInvoices is Shown {
  fn text(self) -> Text {
    @option + ` needs books with "invoices" and "fiscal_year_starts"`
  }
}

data Output { stdout: Text, stderr: Text = "" }

type Layout = to_send_json | to_send | award_json | all_json | worksheet | years | summary

// The first row that matches wins.
table layout_for(to_send: Bool, as_json: Bool, is_one_award: Bool, years: Bool) -> Layout {
  true | true | _    | _    => :to_send_json
  true | _    | _    | _    => :to_send
  _    | true | true | _    => :award_json
  _    | true | _    | _    => :all_json
  _    | _    | true | _    => :worksheet
  _    | _    | _    | true => :years
  else                      => :summary
}

// --years needs invoices even where another option overrides it.
fn option_needing_invoices(options: Options) -> Text? {
  if options.to_send { "--to-send" } else if options.years { "--years" } else { none }
}

// Returns just the award that's named, or else all of them.
fn chosen_awards(settlements: [Settlement], award: Text?) -> [Settlement] {
  id = award else return settlements
  at = settlements.find_where(settlement => settlement.award == id) else fail NoSuchAward { id }
  settlements[at..at + 1]
}

fn output_for(input: [u8], options: Options) -> Output {
  // A misspelled field, such as "reclasifications", mustn't be skipped.
  books = json.decode_strict<Books>(input)
  has_invoices = books.invoices is not none
  if not has_invoices and option_needing_invoices(options) is some(option) {
    fail NoInvoices { option }
  }

  settlements = overhead.finalize(books)
  chosen = chosen_awards(settlements, options.award)
  match layout_for(options.to_send, options.json, options.award is not none, options.years) {
    // The JSON has to stay just the lines to enter.
    :to_send_json => Output {
      stdout: json.encode(overhead.to_send(chosen)) + "\n",
      stderr: held_back_table(chosen) else "",
    }
    :to_send => {
      list = report.to_send(overhead.to_send(chosen))
      Output { stdout: if held_back_table(chosen) is some(held) { "{list}\n{held}" } else { list } }
    }
    :award_json => Output { stdout: json.encode(chosen[0]) + "\n" }
    :all_json => Output { stdout: json.encode(chosen) + "\n" }
    :worksheet => Output { stdout: report.worksheet(chosen[0]) }
    :years => Output { stdout: report.years(chosen, has_yearly_totals: true) }
    :summary => Output { stdout: report.summary(chosen, has_invoices) }
  }
}

// There's no table if nothing is held back.
fn held_back_table(settlements: [Settlement]) -> Text? {
  held = overhead.held_back(settlements)
  if held.is_empty() { none } else { report.held_back(held) }
}

fn report_error(exit_code: u8, message: Str) -> u8 {
  io.report(exit_code, "overhead: {system.unquoted_line(message)}")
}

// Returns the exit code.
fn print(output: Output) -> u8 {
  io.with_stdout(add => add(output.stdout)) catch e {
    return report_error(3, "the output is incomplete: {e}")
  }

  // If standard error is lost, there's nowhere to say so.
  if not output.stderr.is_empty() and Stderr.write(output.stderr) is :failed(reason) {
    return if reason is :closed { 141 } else { 3 }
  }

  0
}

fn main() -> u8 {
  options = read_options() catch e {
    if e.reason != :help { return cli.report(e) }
    return print(Output { stdout: e.help.map(line => line.unquoted() + "\n").join("") })
  }

  input = io.reader_or_stdin(options.file?.path()).read_all() catch e {
    return report_error(2, "{e}")
  }

  output = output_for(input, options) catch e { return report_error(1, "{e}") }
  print(output)
}

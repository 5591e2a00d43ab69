// The command that drives the library. It's the only module that reads or prints.
import cli
import io
import json
import makegood { Campaign, Given, Problem, Settlement }
import system
import ./statement

// Values the faults in a prepaid ad campaign, and proposes replacement ads and credit.
data Options {
  file: cli.File?,  // the campaign as JSON, which is otherwise read from standard input
  json: Bool,       // print the settlement as JSON
}

Options is cli.Cli { file as "FILE" }

// Only `given` is kept, so that the rest of a large campaign is freed before the output is built.
fn settle(campaign: Campaign) -> (Settlement, Given) { (makegood.settle(campaign), campaign.given) }

fn output_for(options: Options) -> Text {
  input = io.reader_or_stdin(options.file?.path()).read_all()

  // Strict, since a misspelled field would otherwise be dropped, and change the money.
  (settlement, given) = settle(json.decode_strict<Campaign>(input))
  if options.json {
    json.pretty(json.encode(settlement)) + "\n"
  } else {
    statement.text(settlement, given)
  }
}

// An Error's own text hides the keys of maps, and the user needs them to find the mistake.
fn describe(error: json.Error) -> Text {
  if error.path.is_empty() { "{error.reason}" } else { "{error.path}: {error.reason}" }
}

fn report(exit_code: u8, message: Str) -> u8 {
  io.report(exit_code, "makegood: {system.unquoted_line(message)}")
}

fn main() -> u8 {
  options = cli.read<Options>("makegood") catch e { return cli.report(e) }
  output = output_for(options) catch e {
    return match e {
      json.Error(error) => report(1, describe(error))
      Problem(problem) => report(1, problem.message())
      io.Error(error) => report(2, "{error}")
    }
  }

  io.write_stdout(output) catch e { return report(3, "the output is incomplete: {e}") }

  0
}

// The command that drives the library. It reads one case file, and prints to standard output.
import cli
import io
import json { Json }
import ./case_file
import ./privilege_log
import ./production { cleared_documents }
import ./screening { Screening, screen }

// Proposes which documents in a case file may be withheld as confidential legal advice.
type Command =
  | screen(case: cli.FileOrDash)   // print a proposal for each document, as JSON Lines
  | log(case: cli.FileOrDash)      // print the log of withheld and redacted documents, as CSV
  | produce(case: cli.FileOrDash)  // print the cleared documents, redacted, as JSON Lines

Command is cli.Cli

const bad_case_file: u8 = 1
const unreadable_input: u8 = 2
const lost_output: u8 = 3

fn Command.case(self) -> cli.FileOrDash {
  match self {
    :screen(case) | :log(case) | :produce(case) => case
  }
}

fn Command.print(self, screening: Screening) {
  match self {
    :screen(_) => print_json_lines(screening.proposals())
    :log(_) => {
      io.with_stdout(add => add(privilege_log.to_csv(privilege_log.entries(screening))))
      warn_of_reviews(screening)
    }
    :produce(_) => {
      print_json_lines(cleared_documents(screening))
      warn_of_reviews(screening)
    }
  }
}

fn print_json_lines<T: Json>(items: [T]) {
  io.with_stdout(add => for item in items { add(json.encode(item) + "\n") })
}

// Without this, someone could send out a log or a production that's incomplete and never know it.
fn warn_of_reviews(screening: Screening) {
  waiting = screening.count(:review)
  if waiting > 0 {
    Log.line("privilege: documents left out until a lawyer reviews them: {waiting}")
  }
}

fn main() -> u8 {
  command = cli.read<Command>("privilege") catch e { return cli.report(e) }
  source = io.reader_or_stdin(command.case().path()).read_all() catch e {
    return io.report(unreadable_input, "privilege: {e}")
  }

  file = case_file.parse(source) catch e { return io.report(bad_case_file, "privilege: {e}") }
  screening = screen(file) catch e { return io.report(bad_case_file, "privilege: {e}") }
  command.print(screening) catch e {
    return io.report(lost_output, "privilege: the output is incomplete: {e}")
  }

  0
}

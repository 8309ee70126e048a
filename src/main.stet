// The command that drives the library. It reads one case file, and prints to standard output.
import cli
import io
import json
import ./case_file
import ./screening { Screening, screen }

// Proposes which documents in a case file may be withheld as confidential legal advice.
type Command =
  | screen(case: cli.FileOrDash)  // print a proposal for each document, as JSON Lines

Command is cli.Cli

const bad_case_file: u8 = 1
const unreadable_input: u8 = 2
const lost_output: u8 = 3

fn print_proposals(screening: Screening) {
  io.with_stdout(add => for proposal in screening.proposals() { add(json.encode(proposal) + "\n") })
}

fn main() -> u8 {
  command = cli.read<Command>("privilege") catch e { return cli.report(e) }
  :screen(case) = command
  source = io.reader_or_stdin(case.path()).read_all() catch e {
    return io.report(unreadable_input, "privilege: {e}")
  }

  file = case_file.parse(source) catch e { return io.report(bad_case_file, "privilege: {e}") }
  screening = screen(file) catch e { return io.report(bad_case_file, "privilege: {e}") }
  print_proposals(screening) catch e {
    return io.report(lost_output, "privilege: the output is incomplete: {e}")
  }

  0
}

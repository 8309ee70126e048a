// Short ways to read what the library makes of a case, and to write what it should.
import csv
import json
import /src/case_file { CaseFile }
import /src/covering { cover }
import /src/privilege_log { entries, to_csv }
import /src/production { cleared_documents }
import /src/proposals { Action, Concern, Disclosure, PossibleCopy }
import /src/screening { screen }

pub fn actions(file: CaseFile) -> List<Action> { screen(file).proposals().map(each => each.action) }

pub fn concerns(file: CaseFile) -> List<List<Concern>> {
  screen(file).proposals().map(each => each.concerns)
}

pub fn covered_bodies(file: CaseFile) -> List<Text> {
  screen(file).documents.map(each => cover(each.document.body, each.proposal.in_body))
}

pub fn copy_of(source: Str) -> Concern { :possible_copy(PossibleCopy { source }) }

pub fn waiver(source: Str, disclosed_in: Str, outsider: Str) -> Concern {
  :possible_waiver(Disclosure { source, disclosed_in, outsiders: [outsider] })
}

// Returns the lines that the command `screen` prints.
pub fn printed_proposals(file: CaseFile) -> List<Text> {
  screen(file).proposals().map(each => json.encode(each))
}

// Returns the lines that the command `produce` prints.
pub fn printed_production(file: CaseFile) -> List<Text> {
  cleared_documents(screen(file)).map(each => json.encode(each))
}

pub fn printed_log(file: CaseFile) -> Text { to_csv(entries(screen(file))) }

// Expects the log to be its heading and these rows, byte for byte.
pub fn expect_log(file: CaseFile, rows: [Str]) {
  heading = "document,attached to,date,from,to,cc,bcc,treatment,grounds,subject"
  expect printed_log(file) == "{heading}\r\n" + rows.map(row => "{row}\r\n").join("")
}

// Returns the cells of each row below the heading.
pub fn log_cells(file: CaseFile) -> List<List<Text>> { csv.rows(printed_log(file), ',')[1..] }

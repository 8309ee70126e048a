// Screens the sample case through the library.
import /src/case_file
import /src/privilege_log
import /src/screening { screen }

const sample: [u8] = embed "lease.json"

fn main() {
  file = case_file.parse(sample)
  screening = screen(file)
  for proposal in screening.proposals() { Console.print("{proposal.id}: {proposal.action.name}") }
  Console.print(privilege_log.to_csv(privilege_log.entries(screening)))
}

// Where an idea stands. One that's active holds votes and takes more, and the others give them
// back.

pub table Status | label: Str | is_active: Bool {
  open           | "Open"     | true
  planned        | "Planned"  | true
  finished       | "Finished" | false
  declined       | "Declined" | false
}

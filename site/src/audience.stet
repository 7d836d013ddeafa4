// How many people a decision will tell.
import ../../share/status { Status }
import ../../src/triage

// `status` is the one that the idea would be given, or none if it would be merged into another.
pub view Audience(id: Int, status: Status? = none) {
  live count = Server.triage.audience_size(id, status)

  <p role="status">
    match @count {
      none => "Counting who will be told…"
      some(0) => "Nobody will be told."
      some(people) => "{people.with_noun("person", "people")} will be told."
    }
  </p>
}

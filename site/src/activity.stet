// An idea's history.
import ../../src/history { Event }
import ./event_row { EventRow }

pub view Activity(id: Int, events: List<Event>) {
  if not events.is_empty() {
    <ul class="panel">
      for entry in events { <EventRow entry={entry} current={id}/> }
    </ul>
  }
}

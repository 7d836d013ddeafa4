// How a decision looks, both in an idea's history and in someone's updates.
import icons { Icon }
import ../../share/status { Status }
import ./status_badge { StatusIcon }

pub type DecisionKind = marked(Status) | merged | separated

pub view DecisionIcon(kind: DecisionKind, is_unread: Bool = false) {
  <span class="mark" class.lit={is_unread}>
    match kind {
      :marked(status) => <StatusIcon status={status}/>
      :merged => <Icon name={icons.git_merge}/>
      :separated => <Icon name={icons.undo_2}/>
    }
  </span>
}

// What staff wrote to customers with a change of status, if anything.
pub view StaffMessage(text: Str) {
  if not text.is_blank() { <p class="written message">{text}</p> }
}

// How each status looks, wherever it's shown.
import icons { Icon }
import ../../share/status { Status }

pub view StatusBadge(status: Status) {
  <span class="badge" class.primary={status is :planned} class.success={status is :finished}>
    <StatusIcon status={status}/>
    {status.label}
  </span>
}

pub view StatusIcon(status: Status) {
  match status {
    :open => <Icon name={icons.circle_dot}/>
    :planned => <Icon name={icons.calendar_check}/>
    :finished => <Icon name={icons.circle_check}/>
    :declined => <Icon name={icons.circle_slash}/>
  }
}

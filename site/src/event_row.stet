// One thing that staff did, as a sentence.
import icons { Icon }
import ../../src/history { Event, Link }
import ./status_badge { StatusIcon }
import ./time_ago { TimeAgo }
import ./written { Written }

// The idea whose id is `current` is called "this idea". The children go at the end of the row.
pub view EventRow(entry: Event, current: Int? = none, children: view()) {
  <li class="line event">
    <span class="mark">
      match entry.happening {
        :marked(status, _) => <StatusIcon status={status}/>
        :merged(_) => <Icon name={icons.git_merge}/>
        :separated(_) => <Icon name={icons.undo_2}/>
      }
    </span>
    <div>
      <p class="sentence">
        <Sentence entry={entry} current={current}/> " "
        <TimeAgo at={entry.at}/>
      </p>
      if entry.happening is :marked(_, reason) and not reason.is_blank() {
        <p class="written reason">{reason}</p>
      }
    </div>
    children()
  </li>
}

view Sentence(entry: Event, current: Int?) {
  <Written text={entry.actor}/>
  match entry.happening {
    :marked(status, _) => {
      " marked " <Mention idea={entry.idea} current={current}/> " as {status.name}"
    }
    :merged(into) => {
      " merged " <Mention idea={entry.idea} current={current}/>
      " into " <Mention idea={into} current={current}/>
    }
    :separated(from) => {
      " separated " <Mention idea={entry.idea} current={current}/>
      " from " <Mention idea={from} current={current}/>
    }
  }
}

view Mention(idea: Link, current: Int?) {
  if current == idea.id {
    "this idea"
  } else {
    <a href="/ideas/{idea.id}"><Written text={idea.title}/></a>
  }
}

// One thing that staff did, as a sentence.
import ../../src/history { Event, Happening, Link }
import ./decision_parts { DecisionIcon, DecisionKind, StaffMessage }
import ./time_ago { TimeAgo }
import ./written { Written }

// The idea whose id is `current` is called "this idea". The children go at the end of the row.
pub view EventRow(entry: Event, current: Int? = none, children: view()) {
  <li class="line event">
    <DecisionIcon kind={kind_of(entry.happening)}/>
    <div>
      <p class="sentence">
        <Sentence entry={entry} current={current}/> " "
        <TimeAgo at={entry.at}/>
      </p>
      if entry.happening is :marked(_, reason) { <StaffMessage text={reason}/> }
    </div>
    children()
  </li>
}

fn kind_of(happening: Happening) -> DecisionKind {
  match happening {
    :marked(status, _) => :marked(status)
    :merged(_) => :merged
    :separated(_) => :separated
  }
}

view Sentence(entry: Event, current: Int?) {
  <Written text={entry.actor}/>
  match entry.happening {
    :marked(status, _) => {
      " marked " <Mention idea={entry.idea} current={current}/> " as {status.name}"
    }
    :merged(into) => {
      " merged " <Mention idea={entry.idea} current={current}/>
      " into " <Mention idea={into} current={current}/>
    }
    :separated(from) => {
      " separated " <Mention idea={entry.idea} current={current}/>
      " from " <Mention idea={from} current={current}/>
    }
  }
}

view Mention(idea: Link, current: Int?) {
  if current == idea.id {
    "this idea"
  } else {
    <a href="/ideas/{idea.id}"><Written text={idea.title}/></a>
  }
}

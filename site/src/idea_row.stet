// An idea in a list.
import icons { Icon }
import widgets/relative_time { RelativeTime }
import ../../src/cards { Card }
import ./status_badge { StatusBadge }
import ./voting { VoteTotal }
import ./written { Written }

// The children go at the end of the row, and are usually its buttons.
pub view IdeaRow(card: Card, rank: Int? = none, children: view()) {
  <li class="idea">
    if rank is some(position) { <span class="rank">"{position}"</span> }
    <VoteTotal card={card}/>
    <div class="words">
      <a class="title" href="/ideas/{card.id}"><Written text={card.title}/></a>
      if not card.details.is_blank() { <p class="summary">{card.details}</p> }
      <Byline card={card}/>
    </div>
    children()
  </li>
}

pub view Byline(card: Card) {
  <p class="byline">
    if card.status is not :open { <StatusBadge status={card.status}/> }
    <span>
      <Written text={card.author}/> " · " <RelativeTime at={card.posted_at} is_past={true}/>
    </span>
    if card.merged_count > 0 {
      <span class="count"><Icon name={icons.git_merge}/>"{card.merged_count} merged"</span>
    }
    if card.comment_count > 0 {
      <span class="count">
        <Icon name={icons.message_square}/>{card.comment_count.with_noun("comment", "comments")}
      </span>
    }
  </p>
}

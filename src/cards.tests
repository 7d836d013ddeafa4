// Which changes to an idea stop a decision that was made from an older screen.
import server/scenarios
import ./comments
import ./main { play }
import ./merges
import ./scenes { joined, mark, merge_into, post, retitle, seen, signed_in, undo_merge, vote }
import ./triage

with scenarios

type Press = finish | merge_it | merge_into_it
type Meanwhile = reworded | planned | given_a_part | merged_and_undone | backed | discussed

test "a decision is refused if its idea has changed, but not for a new vote or comment" {
  play(() => {
    (ann, admin) = (joined("ann"), signed_in("admin"))
    (dark, night, black) = (post(ann, "Dark"), post(ann, "Night"), post(ann, "Black"))
    (shown, other) = (seen(admin, dark), seen(admin, night))
    meanwhile = each(Meanwhile.all)
    match meanwhile {
      :reworded => retitle(ann, dark, "Free lunch")
      :planned => mark(admin, dark, :planned)
      :given_a_part => merge_into(admin, black, dark)
      :merged_and_undone => {
        merge_into(admin, dark, black)
        undo_merge(admin, dark)
      }
      :backed => vote(ann, dark)
      :discussed => ann.send(Server.comments.add(dark, "Please"))
    }

    reply = match each(Press.all) {
      :finish => admin.post_call(Server.triage.set_status(shown, :finished))
      :merge_it => admin.post_call(Server.merges.merge(shown, other))
      :merge_into_it => admin.post_call(Server.merges.merge(other, shown))
    }

    if meanwhile is :backed | :discussed {
      expect reply.status() == 200
    } else {
      expect reply.text_at("code") == "changed_elsewhere"
    }
  })
}

test "a late undo doesn't take back a newer merge" {
  play(() => {
    admin = signed_in("admin")
    (dark, night, black) = (post(admin, "Dark"), post(admin, "Night"), post(admin, "Black"))
    merge_into(admin, night, dark)
    late = Server.merges.undo(seen(admin, night))
    undo_merge(admin, night)
    merge_into(admin, night, black)
    expect admin.send(late) fails e and e.code == "changed_elsewhere"
  })
}

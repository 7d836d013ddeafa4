import json
import test_tabs { open_tab }
import server/scenarios { Reply, anonymous, checkpoint }
import ./main { play }
import ./people
import ./scenes {
  joined, mailed_code, post_join, readable_samples, sign_in_by_form, signed_in, unreadable_samples,
}

test "signing in takes the right password, which its owner can change" with scenarios, test_tabs {
  play(() => {
    (_, tab) = (joined("ann"), open_tab("/"))
    sign_in_by_form(tab, "ann", "a-wrong-one")
    expect tab.is_visible("Those details don't match an account.")
    sign_in_by_form(tab, "ann", "a-password")
    tab.visit("/account")
    tab.type("Current password", "a-password")
    tab.type("New password", "another-password")
    tab.click("Change password")
    expect tab.is_visible("Your password has been changed.")
  })
}

test "nobody joins without the code that was mailed to their address" with scenarios {
  play(() => {
    since = checkpoint()
    _ = post_join("ann", none)
    code = if anyone_may_join { mailed_code("ann", since) } else { "" }
    refusal = if anyone_may_join { "That code is wrong" } else { "You need an invitation" }
    expect post_join("bo", code).contains(refusal)
    expect anonymous().send(Server.account.sign_in("bo@example.com", "a-password")) fails _
  })
}

test "a name has to be readable, whether its owner joins or is invited" with scenarios {
  play(() => {
    admin = signed_in("admin")
    for (name, reason) in unreadable_samples {
      inviting = json.fill(`{"name": ?, "email": "ann@example.com", "role": "customer"}`, name)
      joining = json.fill(`{"name": ?, "email": "bo@example.com", "password": "a-password"}`, name)
      var replies: List<Reply> = [admin.post("/_calls/people/invite", inviting)]
      if anyone_may_join {
        replies.push(anonymous().post("/_calls/account/join", joining))
      }

      for reply in replies { expect reply.status() == 400 and reply.contains(reason) }
    }

    expect admin.send(Server.people.list()).size == 1
    for i, name in readable_samples {
      admin.send(Server.people.invite(name, "ann{i}@example.com", :customer))
      expect admin.send(Server.people.list()).any(person => person.name == name)
      joining = Server.account.join(name, "bo{i}@example.com", "a-password", none)
      if anyone_may_join { expect anonymous().send(joining) succeeds }
    }
  })
}

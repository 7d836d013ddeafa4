// What becomes of someone's invitations when they're demoted or disabled.
import test_tabs { css }
import server/scenarios { TestClient, anonymous, checkpoint, kill, start, wait }
import ./account { mailed_code, signed_in }
import ./main { play }
import ./people { id_of, invited }
import ./reset
import ./roles { Role }

with scenarios

// Returns the code in the link that they're mailed.
fn invite(sender: TestClient, name: Str, role: Role = :customer) -> Text {
  since = checkpoint()
  sender.send(Server.people.invite(name, "{name}@example.com", role))
  mailed_code(name, since)
}

fn accepts(code: Str) -> Bool {
  anonymous().post_call(Server.reset.set_password(code, "a-password")).status() == 200
}

fn names(admin: TestClient) -> List<Text> {
  admin.send(Server.people.list()).map(person => person.name).sorted()
}

test "a demoted admin's invitations are withdrawn for good, and nobody else's" with test_tabs {
  play(() => {
    (admin, (eve, _)) = (signed_in("admin"), invited("eve", :admin))
    codes = [invite(eve, "eve2", :admin), invite(eve, "flo")]
    _ = eve.post_call(Server.people.set_role(id_of(eve, "flo"), :admin))
    expect accepts(invite(eve, "gus"))
    hals_code = invite(admin, "hal")
    kill()
    start([])

    office = admin.open_tab("/people")
    office.click("Change eve@example.com")
    office.click("Make staff")
    expect office.texts(css("tbody b")) == ["Admin", "eve", "gus", "hal"]
    expect office.is_visible("2 invitations were withdrawn.")

    if each(false, true) {
      office.click("Change eve@example.com")
      office.click("Make admin")
    }

    wait(11m)  // so that another link isn't held back as too soon
    since = checkpoint()
    for name in ["eve2", "flo"] {
      anonymous().send(Server.reset.send_link("{name}@example.com"))
    }

    wait(1m)
    expect since.outgoing_calls("MAIL").is_empty() and not codes.any(code => accepts(code))
    expect signed_in("gus").send(Server.account.me()).name == "gus" and accepts(hals_code)
    expect names(admin) == ["Admin", "eve", "gus", "hal"]
  })
}

test "disabling someone withdraws what they sent last, and promoting them doesn't" with test_tabs {
  play(() => {
    (admin, (sam, _)) = (signed_in("admin"), invited("sam", :staff))
    (cys_code, _) = (invite(sam, "cy"), invite(sam, "di"))
    dis_code = invite(admin, "di")
    office = admin.open_tab("/people")
    office.click("Change sam@example.com")
    if each(false, true) {
      office.click("Make admin")
      expect not office.has_text(css("body"), "withdrawn") and accepts(cys_code)
    } else {
      office.click("Disable")
      expect office.is_visible("1 invitation was withdrawn.")
      office.click("Change sam@example.com")
      office.click("Enable")
      expect not accepts(cys_code) and accepts(invite(admin, "cy"))
    }

    expect accepts(dis_code)
  })
}

// What becomes of someone's invitations when they're demoted or disabled.
import tasks
import test_tabs
import test_tabs { css }
import server/scenarios { TestClient, anonymous, checkpoint, kill, start, wait }
import ./account
import ./main { play }
import ./people
import ./reset
import ./roles { Role }
import ./scenes { accepts, disable, enable, give_role, id_of, invite, invited, signed_in }

with scenarios

fn names(admin: TestClient) -> List<Text> {
  admin.send(Server.people.list()).map(person => person.name).sorted()
}

test "a demoted admin's invitations are withdrawn for good, and nobody else's" with test_tabs {
  play(() => {
    (admin, eve) = (signed_in("admin"), invited("eve", :admin))
    codes = [invite(eve, "eve2", :admin), invite(eve, "flo")]
    give_role(eve, "flo", :admin)
    expect accepts(invite(eve, "gus"))
    hals_code = invite(admin, "hal")
    kill()
    start([])

    office = admin.open_tab("/people")
    office.click("Change eve@example.com")
    office.click("Make staff")
    expect office.texts(css("tbody b")) == ["Admin", "eve", "gus", "hal"]
    expect office.is_visible("2 invitations were withdrawn.")

    if each(false, true) {
      office.click("Change eve@example.com")
      office.click("Make admin")
    }

    wait(11m)  // so that another link isn't held back as too soon
    since = checkpoint()
    for name in ["eve2", "flo"] {
      anonymous().send(Server.reset.send_link("{name}@example.com"))
    }

    wait(1m)
    expect since.outgoing_calls("MAIL").is_empty() and not codes.any(code => accepts(code))
    expect signed_in("gus").send(Server.account.me()).name == "gus" and accepts(hals_code)
    expect names(admin) == ["Admin", "eve", "gus", "hal"]
  })
}

test "disabling someone withdraws what they sent last, and promoting them doesn't" with test_tabs {
  play(() => {
    (admin, sam) = (signed_in("admin"), invited("sam", :staff))
    (cys_code, _) = (invite(sam, "cy"), invite(sam, "di"))
    dis_code = invite(admin, "di")
    office = admin.open_tab("/people")
    office.click("Change sam@example.com")
    if each(false, true) {
      office.click("Make admin")
      expect not office.has_text(css("body"), "withdrawn") and accepts(cys_code)
    } else {
      office.click("Disable")
      expect office.is_visible("1 invitation was withdrawn.")
      office.click("Change sam@example.com")
      office.click("Enable")
      expect not accepts(cys_code) and accepts(invite(admin, "cy"))
    }

    expect accepts(dis_code)
  })
}

test "the count is shown even if the sender's row has left the table" with test_tabs {
  play(() => {
    (admin, eve) = (signed_in("admin"), invited("eve", :admin))
    _ = invite(eve, "cy")
    office = admin.open_tab("/people")
    office.click("Filter by Role")
    office.click(test_tabs.role(:checkbox, "Admin"))
    office.press("escape")
    office.click("Change eve@example.com")
    office.click("Make staff")
    expect office.texts(css("tbody b")) == ["Admin"]
    expect office.is_visible("1 invitation was withdrawn.")
  })
}

// ## Any history

type Sender = eve | sam
type Guest = cy | di | flo

type Step =
  | invite(Sender, Guest, Role)
  | accept(Guest)
  | withdraw(Guest)
  | set_role(Sender, Role)
  | set_disabled(Sender, Bool)
  | set_guests_role(Guest, Role)
  | set_guest_disabled(Guest, Bool)
  | restart

// The model is a plain list of who sent each unaccepted invitation. It takes the server's word for
// who may invite whom, which people.tests covers.
test "an invitation lasts just until it's accepted, or withdrawn, or its last sender is removed" (
  opening: [(Sender, Guest, Role); 3],
  steps: [Step; 12],
) {
  set_time_limit(2m)
  play(() => {
    admin = signed_in("admin")
    var senders = Sender.all.map(it => invited(it.name, :admin))
    var ranks = Sender.all.map(_ => Role.admin.rank())
    var sent = List<(Guest, Sender)>(), accepted = List<Text>(), codes = Map<Guest, Text>()
    for step in opening.map(((sender, guest, role)) => Step.invite(sender, guest, role)) + steps {
      open_before = sent.size
      match step {
        :invite(sender, guest, role) => {
          codes[guest] = invite(senders[Int(sender)], guest.name, role) catch _ { continue }
          sent = sent.filter(it => it.0 != guest) + [(guest, sender)]
        }
        :accept(guest) => if accepts(codes.get(guest) else continue) {
          expect sent.any(it => it.0 == guest)
          sent.retain(it => it.0 != guest)
          accepted.push(guest.name)
        }
        :withdraw(guest) => if sent.any(it => it.0 == guest) {
          admin.send(Server.people.withdraw(id_of(admin, guest.name)))
          sent.retain(it => it.0 != guest)
        }
        :set_role(sender, role) => {
          withdrawn = give_role(admin, sender.name, role)
          if role.rank() < ranks[Int(sender)] { sent.retain(it => it.1 != sender) }
          expect withdrawn == open_before - sent.size
          ranks[Int(sender)] = role.rank()
        }
        :set_disabled(sender, true) => {
          sent.retain(it => it.1 != sender)
          expect disable(admin, sender.name) == open_before - sent.size
        }
        :set_disabled(sender, false) => {
          expect enable(admin, sender.name) == 0
          senders[Int(sender)] = signed_in(sender.name)
        }
        :set_guests_role(guest, role) => if names(admin).has(guest.name) {
          give_role(admin, guest.name, role)
        }
        :set_guest_disabled(guest, is_disabled) => if names(admin).has(guest.name) {
          if is_disabled { disable(admin, guest.name) } else { enable(admin, guest.name) }
        }
        :restart => {
          kill()
          start([])
        }
      }

      listed = admin.send(Server.people.list()).filter(it => Guest.from_name(it.name) is not none)
      expect listed.filter(it => it.is_invited).map(it => it.name).sorted()
        == sent.map(it => Text(it.0.name)).sorted()
      expect listed.filter(it => not it.is_invited).map(it => it.name).sorted() == accepted.sorted()
    }
  })
}

test "no invitation that's sent as its sender is being removed outlasts her" {
  play(() => {
    (admin, eve) = (signed_in("admin"), invited("eve", :admin))
    eve_id = id_of(admin, "eve")
    (turn, disables) = (each(0..4), each(false, true))
    _ = simulate(only: [], () => tasks.map_index(4, i => {
      if i != turn {
        return eve.post_call(Server.people.invite("Eve", "eve{i}@example.com", :admin))
      }

      if disables {
        return admin.post_call(Server.people.set_disabled(eve_id, true))
      }

      admin.post_call(Server.people.set_role(eve_id, :staff))
    }))

    expect names(admin) == ["Admin", "eve"]
  })
}

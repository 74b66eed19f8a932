import test_tabs { css }
import server/scenarios { TestClient, anonymous, checkpoint }
import ./account { mailed_code, signed_in }
import ./main { play }
import ./people
import ./reset
import ./roles { Role }

// The settings in `play` add her.
pub fn producer() -> TestClient { signed_in("producer") }

pub fn assistant(name: Str) -> TestClient { invited(name, :assistant).0 }

// Returns someone whom the producer has invited, and their account's id.
pub fn invited(name: Str, role: Role) -> (TestClient, Text) {
  (host, since) = (producer(), checkpoint())
  host.send(Server.people.invite(name, "{name}@example.com", role))
  anonymous().send(Server.reset.set_password(mailed_code(name, since), "a-password"))
  (signed_in(name), id_of(host, name))
}

fn id_of(host: TestClient, name: Str) -> Text {
  everyone = host.send(Server.people.list())
  copy (everyone.first_where(it => it.name == name) else panic("not listed")).id
}

test "the producer invites a second producer, demotes them, and disables them"
    with scenarios, test_tabs {
  play(() => {
    (office, since) = (producer().open_tab("/"), checkpoint())
    office.click("Your menu")
    office.click("Team")
    office.type("Their name", "Ann")
    office.type("Their email", "ann@example.com")
    office.type("Their role", "producer")
    office.click("Invite")
    anonymous().send(Server.reset.set_password(mailed_code("ann", since), "a-password"))

    ann = signed_in("ann")
    expect ann.send(Server.people.list()).size == 2
    office.click("Make ann@example.com assistant")
    expect ann.send(Server.people.list()) fails e and e.kind is :forbidden
    office.click("Disable ann@example.com")
    expect ann.send(Server.people.list()) fails e and e.kind is :signed_out
  })
}

test "an assistant can't see the team, invite anyone or promote themselves"
    with scenarios, test_tabs {
  play(() => {
    (ann, ann_id) = invited("Ann", :assistant)
    inviting = Server.people.invite("Cy", "cy@example.com", :assistant)
    expect ann.send(inviting) fails e and e.kind is :forbidden
    expect ann.send(Server.people.set_role(ann_id, :producer)) fails e and e.kind is :forbidden

    tab = ann.open_tab("/")
    tab.click("Your menu")
    expect tab.texts(css("[role=menuitem]")) == ["History", "Your account", "Sign out"]
  })
}

test "a producer can disable another, even the first, but not themselves" with scenarios {
  play(() => {
    ((ann, ann_id), first) = (invited("Ann", :producer), producer())
    ann.send(Server.people.set_disabled(id_of(ann, "Producer"), true))
    expect first.send(Server.people.list()) fails e and e.kind is :signed_out
    expect ann.send(Server.people.set_disabled(ann_id, true)) fails e and e.kind is :forbidden
  })
}

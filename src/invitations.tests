// An invitation lasts only as long as those who sent it are producers.
import test_tabs { css }
import server/scenarios { TestClient, anonymous, checkpoint, wait }
import ./account { mailed_code, signed_in }
import ./main { play }
import ./people { invited, producer }
import ./reset
import ./roles { Role }

with scenarios

// Returns the code in their link.
fn invite(host: TestClient, name: Str, role: Role) -> Text {
  since = checkpoint()
  host.send(Server.people.invite(name, "{name}@example.com", role))
  mailed_code(name, since)
}

fn accept(code: Str) {
  anonymous().send(Server.reset.set_password(code, "a-password"))
}

test "a dismissed producer's invitations end, and don't come back with her" with test_tabs {
  (dismiss, restore) = each(
    ("Disable Di@example.com", "Enable Di@example.com"),
    ("Make Di@example.com assistant", "Make Di@example.com producer"),
  )
  play(() => {
    (me, (di, _)) = (producer(), invited("Di", :producer))
    (eves, fays) = (invite(di, "Eve", :producer), invite(di, "Fay", :assistant))
    accept(invite(di, "Gus", :assistant))
    hals = invite(me, "Hal", :assistant)
    tab = me.open_tab("/people")
    tab.click(dismiss)

    for code in [eves, fays] { expect accept(code) fails e and e.kind is :invalid }
    expect me.send(Server.people.list()).map(it => it.name).sorted()
      == ["Di", "Gus", "Hal", "Producer"]
    expect tab.count(css("main li")) == 4
    expect signed_in("Gus").send(Server.account.me()).name == "Gus"
    accept(hals)

    wait(11m)  // Nobody is sent two links within ten minutes.
    since = checkpoint()
    for name in ["Eve", "Fay", "Gus"] {
      anonymous().send(Server.reset.send_link("{name}@example.com"))
    }

    wait(1m)
    expect ["Eve", "Fay", "Gus"].map(name => since.outgoing_calls("MAIL {name}@").size) == [0, 0, 1]

    tab.click(restore)
    expect accept(eves) fails e and e.kind is :invalid
    accept(invite(me, "Eve", :producer))
    expect signed_in("Eve").send(Server.account.me()).is_producer
  })
}

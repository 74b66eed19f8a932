// An invitation lasts only as long as those who sent it are producers.
import sim
import test_tabs { css }
import server/scenarios { TestClient, anonymous, checkpoint, start, wait }
import ./account { mailed_code, signed_in }
import ./helpers { race, restart }
import ./main { play }
import ./people { invited, producer }
import ./reset
import ./roles { Role }

with scenarios

// Returns the code in their link.
fn invite(host: TestClient, name: Str, role: Role) -> Text {
  since = checkpoint()
  host.send(Server.people.invite(name, "{name}@example.com", role))
  mailed_code(name, since)
}

fn accept(code: Str) {
  anonymous().send(Server.reset.set_password(code, "a-password"))
}

test "a dismissed producer's invitations end, and don't come back with her" with test_tabs {
  (dismiss, restore) = each(
    ("Disable Di@example.com", "Enable Di@example.com"),
    ("Make Di@example.com assistant", "Make Di@example.com producer"),
  )
  play(() => {
    (me, (di, _)) = (producer(), invited("Di", :producer))
    (eves, fays) = (invite(di, "Eve", :producer), invite(di, "Fay", :assistant))
    accept(invite(di, "Gus", :assistant))
    hals = invite(me, "Hal", :assistant)
    tab = me.open_tab("/people")
    tab.click(dismiss)

    for code in [eves, fays] { expect accept(code) fails e and e.kind is :invalid }
    expect me.send(Server.people.list()).map(it => it.name).sorted()
      == ["Di", "Gus", "Hal", "Producer"]
    expect tab.count(css("main li")) == 4
    expect signed_in("Gus").send(Server.account.me()).name == "Gus"
    accept(hals)

    wait(11m)  // Nobody is sent two links within ten minutes.
    since = checkpoint()
    for name in ["Eve", "Fay", "Gus"] {
      anonymous().send(Server.reset.send_link("{name}@example.com"))
    }

    wait(1m)
    expect ["Eve", "Fay", "Gus"].map(name => since.outgoing_calls("MAIL {name}@").size) == [0, 0, 1]

    tab.click(restore)
    expect accept(eves) fails e and e.kind is :invalid
    accept(invite(me, "Eve", :producer))
    expect signed_in("Eve").send(Server.account.me()).is_producer
  })
}

fn invited_names(host: TestClient) -> List<Text> {
  host.send(Server.people.list()).filter(it => it.is_invited).map(it => it.name).sorted()
}

test "an invitation whose sender isn't known ends when any producer is dismissed" {
  play(() => {
    (me, (_, di), (_, ann)) = (producer(), invited("Di", :producer), invited("Ann", :assistant))
    (eves, fays) = (invite(me, "Eve", :producer), invite(me, "Fay", :assistant))
    _ = invite(me, "Gus", :assistant)
    start(["FORGET_INVITERS=1"])
    accept(fays)
    for name in ["Gus", "Hal"] { _ = invite(me, name, :producer) }

    // None of these dismisses anyone who could have sent one.
    hal = me.send(Server.people.list()).first_where(it => it.name == "Hal") else panic("not listed")
    me.send(Server.people.set_role(hal.id, :assistant))
    me.send(Server.people.set_role(ann, :assistant))
    me.send(Server.people.set_disabled(ann, true))
    me.send(Server.people.set_role(di, :producer))
    me.send(Server.people.set_disabled(di, false))
    expect invited_names(me) == ["Eve", "Gus", "Hal"]

    me.send(each(Server.people.set_role(di, :assistant), Server.people.set_disabled(di, true)))
    expect invited_names(me) == ["Hal"]
    expect accept(eves) fails e and e.kind is :invalid
    expect signed_in("Fay").send(Server.account.me()).name == "Fay"
  })
}

// ## Any order of events

type Host = di | jo
type Guest = eve | fay | gus

type Step =
  | send(Host, Guest, Role)
  | use_link(Guest)
  | give_role(Host, Role)
  | switch_off(Host, is_disabled: Bool)
  | restart

// A plain model, written from NOTES.md. `pending` has all who have sent each invitation.
data Model {
  demoted: Set<Host> = Set(),
  disabled: Set<Host> = Set(),
  pending: Map<Guest, List<Host>> = Map(),
  joined: Set<Guest> = Set(),
}

fn Model.may_invite(self, host: Host) -> Bool { not @demoted.has(host) and not @disabled.has(host) }

// Returns false if the step should be refused.
fn Model.apply(edit self, step: Step) -> Bool {
  match step {
    :send(host, guest, _) => {
      if not @may_invite(host) or @joined.has(guest) { return false }
      @pending.get_or_insert(guest, []).push(host)
    }
    :use_link(guest) => {
      if @pending.swap_remove(guest) is none { return false }
      _ = @joined.add(guest)
    }
    :give_role(host, :assistant) => _ = @demoted.add(host)
    :give_role(host, :producer) => _ = @demoted.swap_remove(host)
    :switch_off(host, true) => _ = @disabled.add(host)
    :switch_off(host, false) => _ = @disabled.swap_remove(host)
    :restart => {}
  }

  dismissed = Host.all.filter(host => not @may_invite(host))
  @pending.retain((_, senders) => not senders.any(host => dismissed.has(host)))
  true
}

// `hosts` has each one's client and id, and `codes` each guest's latest link.
data Office {
  me: TestClient,
  hosts: Map<Host, (TestClient, Text)>,
  codes: Map<Guest, Text> = Map(),
}

fn Office.apply(edit self, step: Step) {
  match step {
    :send(host, guest, role) => @codes[guest] = invite(@hosts[host].0, guest.name, role)
    :use_link(guest) => accept(@codes.get(guest) else "never sent")
    :give_role(host, role) => @me.send(Server.people.set_role(@hosts[host].1, role))
    :switch_off(host, is_disabled) => {
      @me.send(Server.people.set_disabled(@hosts[host].1, is_disabled))
      if not is_disabled { @hosts[host].0 = signed_in(host.name) }
    }
    :restart => restart()
  }
}

fn Office.accepts(edit self, step: Step) -> Bool {
  @apply(step) catch _ { return false }
  true
}

// A host is usually restored at once, or few invitations would be sent.
fn some_steps() -> List<Step> {
  (host, guest) = (sim.one_of(Host.all), sim.one_of(Guest.all))
  match Sim.below(12) {
    0..=4 => [:send(host, guest, sim.one_of(Role.all))]
    5 => [:give_role(host, :assistant), :give_role(host, :producer)]
    6 => [:switch_off(host, true), :switch_off(host, false)]
    7 => [:give_role(host, sim.one_of(Role.all))]
    8 => [:switch_off(host, sim.one_of([true, false]))]
    9 | 10 => [:use_link(guest)]
    else => [:restart]
  }
}

test "an invitation works just while nobody who sent it has been dismissed" (first: Step) {
  set_time_limit(5m)
  play(() => {
    hosts = Map.of(Host.all, host => (host, invited(host.name, :producer)))
    var office = Office { me: producer(), hosts }, model = Model {}
    steps = [first] + List.filled_by(12, _ => some_steps()).flat_map(it => it)
    for step in steps + Guest.all.map(guest => Step.use_link(guest)) {
      expect (step, office.accepts(step)) == (step, model.apply(step))
      listed = office.me.send(Server.people.list())
      for guest in Guest.all {
        person = listed.first_where(it => it.name == guest.name)
        expect (step, person?.is_invited == true) == (step, model.pending.has(guest))
        expect (step, person?.is_invited == false) == (step, model.joined.has(guest))
      }
    }
  })
}

test "whatever races a dismissal, no invitation of hers is left, and nobody who joined is removed" {
  set_time_limit(5m)
  is_joining = each(false, true)
  play(() => {
    (me, (di, di_id)) = (producer(), invited("Di", :producer))
    code = invite(di, "Eve", :producer)
    dismissing = me.new_call(
      each(Server.people.set_role(di_id, :assistant), Server.people.set_disabled(di_id, true))
    )
    other = if is_joining {
      anonymous().new_call(Server.reset.set_password(code, "a-password"))
    } else {
      di.new_call(Server.people.invite("Fay", "Fay@example.com", :producer))
    }

    (_, reply) = race(dismissing, other)
    has_joined = is_joining and reply.status() == 200
    listed = me.send(Server.people.list())
    expect listed.all(it => not it.is_invited)
    expect listed.any(it => it.name == "Eve") == has_joined
  })
}

import calls { Edit, Seen }
import tasks
import test_tabs { css }
import server/scenarios { anonymous, becomes_true }
import ./copies
import ./devices
import ./helpers { Team, restart }
import ./main { play }
import ./places

with scenarios

fn marked(team: Team) -> List<(Text, Mark)> {
  team.producer.send(Server.marks.list()).map(it => (it.id, it.mark))
}

test "marks show beside a drive or a place, on every open screen, and come off again"
    with test_tabs {
  play(() => {
    team = Team()
    (tab, watching) = (team.ann.open_tab("/drives"), team.producer.open_tab("/drives/{team.blue}"))
    expect tab.count(css(".mark")) == 0
    for (name, mark) in [("Blue", "full"), ("Blue", "staying put"), ("Home", "temporary")] {
      tab.click("More for {name}")
      tab.click("Mark as {mark}")
    }

    expect tab.texts(css(".place h2, .place li a, .mark"))
      == ["Home", "temporary", "Blue", "full", "staying put", "Studio", "Green", "Red"]
    expect becomes_true(2s, () => watching.texts(css("h1")) == ["Blue full staying put"])
    expect watching.has_text(css("main hgroup"), "Kept at Home temporary")

    watching.click("More for this drive")
    watching.click("No longer full")
    tab.click("More for Home")
    tab.click("No longer temporary")
    expect tab.texts(css(".mark")) == ["staying put"]
    expect watching.texts(css(".event"))[0] == "Producer marked Blue as no longer full"
    expect team.entries()[..5] == [
      "Ann marked the place Home as no longer temporary",
      "Producer marked Blue as no longer full",
      "Ann marked the place Home as temporary",
      "Ann marked Blue as staying put",
      "Ann marked Blue as full",
    ]
  })
}

test "a mark outlasts a new name, a move, a loss and a restart" {
  play(() => {
    team = Team()
    wanted = [(team.red, Mark.full), (team.red, Mark.staying_put), (team.home, Mark.temporary)]
    for (id, mark) in wanted { team.mark(id, mark) }
    team.relabel(team.red, "Crimson")
    _ = team.ann.send(Server.places.rename(team.home, Edit.of("Home", "Hotel")))
    team.lose(team.red)
    team.move(team.red, team.home)
    restart()
    expect marked(team) == wanted
  })
}

test "a mark refuses no move, copy or check, even from a screen that was drawn before it" {
  play(() => {
    team = Team()
    (ferryman, baker) = (team.note("Ferryman"), team.note("Baker"))
    for id in [ferryman, baker] { team.copy_to(id, team.blue) }
    team.find_faulty(baker, team.blue)
    presses = [
      team.ann.new_call(Server.devices.move(Seen.of(team.device(team.green)), team.home)),
      team.ann.new_call(Server.copies.mark_good(Seen.of(team.copy_on(ferryman, team.blue)))),
      team.ann.new_call(Server.copies.record(team.blue, [baker], team.interview(baker).copies)),
    ]

    team.mark(team.green, :staying_put)
    team.mark(team.blue, :full)
    team.mark(team.home, :temporary)
    for press in presses { expect press.send().status() == 200 }
  })
}

test "a mark only goes on its own kind of thing, and a visitor can't set one" {
  play(() => {
    team = Team()
    for (id, mark) in [
      (team.card, Mark.full),
      (team.home, Mark.staying_put),
      (team.red, Mark.temporary),
    ] {
      expect team.mark(id, mark) fails e and e.kind is :not_found
    }

    expect anonymous().post_call(Server.marks.set(team.red, :full, true)).status() == 401
    expect marked(team).is_empty()
  })
}

test "when people mark one drive at the same time, each mark is kept, and is in the history once" {
  play(() => {
    team = Team()
    presses = [
      team.ann.new_call(Server.marks.set(team.red, :full, true)),
      team.producer.new_call(Server.marks.set(team.red, :full, true)),
      team.producer.new_call(Server.marks.set(team.red, :staying_put, true)),
    ]

    replies = simulate(only: [], () => tasks.map_index(presses.size, i => presses[i].send()))
    expect replies.all(reply => reply.status() == 200)
    expect marked(team) == [(team.red, Mark.full), (team.red, Mark.staying_put)]
    expect team.entries().count(it => it.contains("marked Red as")) == 2
  })
}

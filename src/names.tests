// People tell places, cards, drives and each other apart by name, so no two may look the same.
import calls { Edit }
import server/scenarios { start }
import ./account { signed_in }
import ./devices
import ./helpers { Team, add_device }
import ./main { play }
import ./people
import ./places
import ./records { DeviceDetails, UserName }

with scenarios

test "two drives can't share a label, though a card and a drive can" {
  play(() => {
    team = Team()
    expect add_device(team.ann, :drive, " RED", team.home) fails e
      and e.message == "There's already a drive called Red."
    renaming = Edit.of(DeviceDetails { label: "Blue" }, DeviceDetails { label: "red" })
    expect team.ann.send(Server.devices.update(team.blue, renaming)) fails e and e.kind is :invalid
    _ = add_device(team.ann, :card, "Red", team.home)
  })
}

test "an assistant can't take the producer's name" {
  play(() => {
    expect people.assistant("Ann").send(Server.account.rename(Edit.of("Ann", "producer"))) fails e
      and e.message == "Someone else on the team goes by that name."
  })
}

test "a pasted zero-width space doesn't make a second Studio, or a second Producer" {
  play(() => {
    ann = Team().ann
    expect ann.send(Server.places.add("Studio\u{200b}")) fails e
      and e.message == "Studio is already listed."
    expect ann.send(Server.account.rename(Edit.of("Ann", "Producer\u{200b}"))) fails e
      and e.message == "Someone else on the team goes by that name."
  })
}

test "a producer can't get a second account under an assistant's name" {
  play(() => {
    expect Team().producer.send(Server.people.invite("Ann", "maren@example.com", :producer)) fails e
      and e.message == "Someone else on the team goes by that name."
  })
}

test "a name can be respelled by the one that has it, but not into another's" {
  play(() => {
    team = Team()
    earlier = team.entries()
    _ = team.ann.send(Server.places.rename(team.studio, Edit.of("Studio", "STUDIO")))
    _ = team.ann.send(Server.account.rename(Edit.of("Ann", "ANN")))
    team.relabel(team.red, "RED")

    expect team.ann.send(Server.places.rename(team.studio, Edit.of("STUDIO", "h ome"))) fails e
      and (e.message, e.field) == ("Home is already listed.", "name")
    expect team.ann.send(Server.account.rename(Edit.of("ANN", "pro ducer"))) fails e
      and (e.message, e.field) == ("Someone else on the team goes by that name.", none)
    expect team.relabel(team.red, "b lue") fails e
      and (e.message, e.field) == ("There's already a drive called Blue.", "label")
    expect team.entries()
      == [
        "ANN relabeled Red as RED",
        "ANN changed their name from Ann to ANN",
        "ANN renamed the place Studio to STUDIO",
      ] + earlier.map(it => it.replace("Ann", "ANN"))
  })
}

// Each way of giving something a name, with a name that it would clash with.
table Naming    | taken: Str {
  add_place     | "Studio"
  rename_place  | "Studio"
  add_card      | "SD 1"
  relabel_drive | "Red"
  rename_self   | "Producer"
  invite        | "Ann"
}

fn Naming.give(self, team: Team, name: Text) {
  match self {
    :add_place => _ = team.ann.send(Server.places.add(name))
    :rename_place => _ = team.ann.send(Server.places.rename(team.home, Edit.of("Home", name)))
    :add_card => _ = add_device(team.ann, :card, name, team.home)
    :relabel_drive => team.relabel(team.blue, name)
    :rename_self => _ = team.ann.send(Server.account.rename(Edit.of("Ann", user_name(name))))
    :invite =>
      team.producer.send(Server.people.invite(user_name(name), "cy@example.com", :assistant))
  }
}

// The server refuses one that doesn't fit the type as it reads the request.
fn user_name(name: Text) -> UserName { UserName.of(name) else fail calls.invalid("Enter a name.") }

// A control, a soft hyphen, joiners, a direction mark, a Hangul filler, a variation selector a tag,
// and the braille blank.
const unseen = "\u{1}\u{ad}\u{34f}\u{200d}\u{2060}\u{200e}\u{3164}\u{fe0f}\u{e0041}\u{2800}"

test "a new name has to differ from the others, and from none at all, by something visible" {
  naming = Naming.all[each(0..Naming.all.size)]
  play(() => {
    team = Team()
    for character in unseen.chars {
      expect naming.give(team, "{character}") fails e and e.kind is :invalid
      for at in 0..=naming.taken.size {
        twin = "{naming.taken[..at]}{character}{naming.taken[at..]}"
        expect naming.give(team, twin) fails e and e.kind is :invalid
      }
    }

    naming.give(team, "{naming.taken}é")
  })
}

test "a braille blank, a line break or writing backward doesn't make a new name" {
  play(() => {
    (team, cy) = (Team(), people.assistant("Cy"))
    history_before = team.history()
    for name in ["Studio\u{2800}", "\u{2800}", "\u{202e}oidutS\u{202c}", "Edit\nsuite"] {
      expect cy.send(Server.places.add(name)) fails e and e.kind is :invalid
    }

    expect add_device(cy, :drive, "Red\u{2800}", team.home) fails e and e.kind is :invalid
    for name in ["Ann\u{2800}", "\u{202e}nnA\u{202c}"] {
      expect cy.send(Server.account.rename(Edit.of("Cy", user_name(name)))) fails e
        and e.kind is :invalid
      expect team.producer.send(
        Server.people.invite(user_name(name), "di@example.com", :assistant)
      ) fails e and e.kind is :invalid
    }

    expect team.history() == history_before
    expect team.producer.send(Server.people.list()).map(it => it.name) == ["Producer", "Ann", "Cy"]
    for name in ["אולפן", "Café"] { _ = cy.send(Server.places.add(name)) }
  })
}

// Unicode's controls, its two other line breaks, and what sets the direction of a run of text.
fn steering_characters() -> List<Char> {
  var found = List<Char>()
  for (first, last) in [(0, 0x1f), (0x7f, 0x9f), (0x2028, 0x202e), (0x2066, 0x2069)] {
    for code in first..=last { found.push(Char.of(code) else panic("not a character")) }
  }

  found
}

test "no new name has a character that breaks its line or steers it, even one that's free" {
  set_time_limit(2m)
  naming = Naming.all[each(0..Naming.all.size)]
  play(() => {
    team = Team()
    for character in steering_characters() {
      for name in ["{character}Loft", "Lo{character}ft", "Loft{character}"] {
        expect naming.give(team, name) fails e and e.kind is :invalid
      }
    }

    // Persian needs the non-joiner, and Hebrew the mark.
    naming.give(team, "אולפן\u{200f} می\u{200c}شود\u{2800}\u{2801}\u{202f}2")
  })
}

test "someone can be invited again under the name that they have" {
  play(() => {
    host = people.producer()
    for _ in 0..2 {
      host.send(Server.people.invite("Cy", "cy@example.com", :assistant))
    }

    expect host.send(Server.people.list()).map(it => it.name) == ["Producer", "Cy"]
  })
}

test "each producer that ADMIN_EMAIL adds has a name of her own" {
  play(() => {
    for login in ["second", "third"] { start(["ADMIN_EMAIL={login}@example.com"]) }
    expect signed_in("third").send(Server.people.list()).map(it => it.name)
      == ["Producer", "Producer 2", "Producer 3"]
  })
}

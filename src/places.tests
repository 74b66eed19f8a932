import test_tabs { css }
import server/scenarios
import ./helpers { Team }
import ./main { play }
import ./people { assistant }

test "places are listed by name, and a second spelling isn't a second place"
    with scenarios, test_tabs {
  play(() => {
    tab = assistant("Ann").open_tab("/drives")
    for name in ["Home", "Edit suite", " edit  SUITE"] {
      tab.click("Add a place")
      tab.type("Name", name)
      tab.click("Add place")
    }

    expect tab.is_visible("Edit suite is already listed.")
    tab.click("Cancel")
    expect tab.texts(css(".place h2")) == ["Edit suite", "Home"]
  })
}

test "a place can be renamed, and removed once nothing is kept there" with scenarios, test_tabs {
  play(() => {
    team = Team()
    tab = team.ann.open_tab("/drives")
    tab.click("More for Home")
    tab.click("Rename")
    tab.type("Name", "studio")
    tab.click("Save")
    expect tab.has_text(css("dialog"), "Studio is already listed.")
    tab.type("Name", "Flat")
    tab.click("Save")

    tab.click("More for Flat")
    tab.click("Remove")
    expect tab.has_text(css("body"), "A card or a drive is still kept at Flat.")
    team.move(team.blue, team.studio)
    tab.click("More for Flat")
    tab.click("Remove")
    expect tab.texts(css(".place h2")) == ["Studio"]
  })
}

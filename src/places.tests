import test_tabs { css }
import server/scenarios
import ./main { play }
import ./people { assistant }

test "places are listed by name, and a second spelling isn't a second place"
    with scenarios, test_tabs {
  play(() => {
    tab = assistant("Ann").open_tab("/")
    for name in ["Home", "Edit suite", " edit  SUITE"] {
      tab.click("Add a place")
      tab.type("Name", name)
      tab.click("Add place")
    }

    expect tab.is_visible("Edit suite is already listed.")
    tab.click("Cancel")
    expect tab.texts(css(".place h2")) == ["Edit suite", "Home"]
  })
}

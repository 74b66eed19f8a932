// Follows the example in README.md. If a word has to change here, change it there too.
import test_tabs { BrowserTab, css, open_tab }
import server/scenarios { wait }
import ./account { sign_in_by_form }
import ./main { play }

with scenarios, test_tabs

// Finds a button by the words that are on it, which may not be those of its label.
fn press(tab: BrowserTab, words: Str) {
  tab.click(css("button", showing: words))
  wait(1s)
}

fn list_device(tab: BrowserTab, kind: Str, label: Str, place: Str) {
  press(tab, "Add a {kind}")
  tab.type("Label", label)
  tab.type("Kept at", place)
  press(tab, "Add {kind}")
}

test "README.md's example goes from an empty register to a wiped card" {
  play(() => {
    tab = open_tab("/")
    sign_in_by_form(tab, "producer", "a-password")
    tab.click("Drives")
    for name in ["Studio", "Home"] {
      press(tab, "Add a place")
      tab.type("Name", name)
      press(tab, "Add place")
    }

    list_device(tab, "drive", "Red", "Studio")
    list_device(tab, "drive", "Blue", "Home")
    tab.click("Cards")
    list_device(tab, "card", "SD 1", "Studio")

    tab.click("SD 1")
    press(tab, "Note an interview")
    tab.type("Who was interviewed", "Pilot")
    press(tab, "Note it")
    expect tab.is_visible("Don't wipe this card yet")

    for drive in ["Red (Studio)", "Blue (Home)"] {
      press(tab, "Record a copy")
      tab.type("Copied to", drive)
      tab.click("Record")
    }

    expect tab.texts(css(".copy .status")) == ["Not heard yet", "Not heard yet"]
    tab.click("Sounds good: Pilot on Red")
    expect not tab.is_visible("Safe to wipe")
    press(tab, "Sounds good")
    expect tab.is_visible("Safe to wipe")

    press(tab, "Mark wiped")
    expect tab.texts(css("dialog li")) == ["Pilot"]
    press(tab, "Test and mark wiped")
    expect tab.is_visible("SD 1 passed the test. You can erase it now.")
    expect tab.is_visible("No interviews are noted on this card")
  })
}

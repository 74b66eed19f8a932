import test_tabs { css }
import server/scenarios
import ./main { play }
import ./samples { busy_week }

with scenarios

test "each drive's copies are counted by how they sounded" with test_tabs {
  play(() => {
    tab = busy_week().ann.open_tab("/drives")
    expect tab.texts(css(".place li a, .place li small")) == [
      "Blue",
      "2 checked, 1 not heard, 1 faulty",
      "Green",
      "1 checked, 1 not heard",
      "Red",
      "5 checked",
      "Travel",
      "1 checked",
    ]
  })
}

test "a drive lists its copies, and asks only for those that would help" with test_tabs {
  play(() => {
    team = busy_week()
    tab = team.ann.open_tab("/drives/{team.green}")
    expect tab.texts(css("#wanted .what")) == ["Chapel choir"]
    expect tab.texts(css(".copy .what a, .copy .status"))
      == ["Lifeboat crew", "Checked", "Lighthouse keeper", "Not heard yet"]

    tab.visit("/drives/{team.blue}")
    expect tab.texts(css("#wanted .what")) == ["Harbour pilot", "Lifeboat crew", "Chapel choir"]
    tab.click("I've copied Harbour pilot here")
    tab.click("Sounds good: Harbour pilot on Blue")
    expect tab.texts(css("#wanted .what")) == ["Lifeboat crew", "Chapel choir"]
    expect tab.texts(css("#risk-count")) == ["4"]
  })
}

test "the listening list has the unheard copies, apart from those on a lost drive" with test_tabs {
  play(() => {
    team = busy_week()
    tab = team.producer.open_tab("/listening")
    expect tab.texts(css("main h2, .what a"))
      == ["Blue (Home)", "Lighthouse keeper", "Green (Studio)", "Lighthouse keeper"]
    team.lose(team.green)
    tab.click("Sounds good: Lighthouse keeper on Blue")
    expect tab.is_visible("No copies are waiting to be heard.")
  })
}

test "a drive says when the copy that it asks for would replace a faulty one" with test_tabs {
  play(() => {
    team = busy_week()
    tab = team.ann.open_tab("/drives/{team.blue}")
    expect tab.texts(css("#wanted li")).map(it => it.contains("is faulty")) == [false, false, true]
    tab.click("I've copied Chapel choir here")
    expect tab.texts(css(".copy .what a, .copy .status"))[..2] == ["Chapel choir", "Not heard yet"]
  })
}

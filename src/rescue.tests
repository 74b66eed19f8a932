// Recording a whole card's copies, when some of its interviews have nothing to be copied from.
import test_tabs { css }
import server/scenarios
import ./helpers { Team }
import ./main { play }

with scenarios, test_tabs

test "case 6: what has no copy left starts unticked, and can still be ticked" {
  play(() => {
    team = Team()
    (choir, fair) = (team.note("Choir"), team.note("Fair"))
    baker = team.note_with("Baker", checked: [team.red])
    team.lose(team.card)
    team.write_off(choir)
    tab = team.producer.open_tab("/cards/{team.card}")
    tab.click("Record copying them all")
    expect tab.texts(css("dialog label:has(input:checked)")) == ["Baker"]
    expect tab.texts(css("dialog label:has(input)"))
      == ["Choir Written off", "Fair No copy left", "Baker"]
    tab.type("Copied to", "Blue (Home)")
    tab.click("Record")
    expect [choir, fair, baker].map(id => team.interview(id).copies.size) == [0, 0, 2]
    expect team.interview(choir).risk is :written_off

    tab.click("Record copying them all")
    tab.type("Copied to", "Blue (Home)")
    tab.click(css("dialog label", showing: "Choir"))
    tab.click("Record")
    expect [choir, fair, baker].map(id => team.interview(id).copies.size) == [1, 0, 2]
    expect team.interview(choir).risk is :card_gone
  })
}

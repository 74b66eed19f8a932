import test_tabs { css }
import server/scenarios { wait }
import ./main { play }
import ./samples { busy_week }

test "the catalog says where each interview's checked copies are" with scenarios, test_tabs {
  play(() => {
    tab = busy_week().ann.open_tab("/interviews")
    expect tab.texts(css("tbody td")).chunks(6).map(cells => cells.join(" | ")) == [
      "Fish auction | The Last Ferry | Feb 27, 2027 | SD 5 (lost) |  | No copy left",
      "Chapel choir | The Last Ferry | Feb 26, 2027 | SD 4 |  | At risk",
      "Lifeboat crew | The Last Ferry | Feb 23, 2027 | SD 3 | Red (Studio), Green (Studio) | At risk",
      "Lighthouse keeper | The Last Ferry | Feb 22, 2027 | SD 3 | Red (Studio) | At risk",
      "Ferry skipper | The Last Ferry | Feb 15, 2027 | SD 2 | Red (Studio), Blue (Home) | Safe",
      "Net mender | The Last Ferry | Feb 15, 2027 | SD 2 | Red (Studio), Blue (Home) | Safe",
      "Harbour pilot | The Last Ferry | Feb 8, 2027 | SD 1 (wiped) | Red (Studio) | At risk, card gone",
    ]

    tab.type("Search", "pilot")
    wait(1s)
    tab.click("Download this list")
    expect tab.downloads()[0].text().lines()[1..]
      == [`Harbour pilot,The Last Ferry,2027-02-08,SD 1 (wiped),Red (Studio),"At risk, card gone"`]
  })
}

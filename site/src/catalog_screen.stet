// Every interview that has been noted, to search or to download.
import browser
import csv
import icons { Icon }
import locale
import extra/data_table { DataTable, FilterOption }
import ../../src/catalog { Entry }
import ../../src/shown { Risk }
import ./layout { Shell }
import ./parts { RiskBadge }

fn columns() -> List<data_table.Column> {
  risks = Risk.all.map(risk => FilterOption { value: risk.name, label: risk.label })
  [
    data_table.column("title", "Interview", cell_class: "wrap"),
    data_table.column("program", "Program", filter: true, cell_class: "wrap"),
    data_table.column("recorded_on", "Recorded"),
    data_table.column("card", "Card"),
    data_table.column("checked_copies", "Checked copies", sortable: false, cell_class: "wrap"),
    data_table.column("risk", "Status", options: risks),
  ]
}

view CatalogScreen() at "/interviews" in Shell {
  live entries = await Server.catalog.list()
  live table =
    data_table.table(@entries, entry => entry.id, columns(), default_sort: "-recorded_on")

  <title>"Interviews"</title>
  <header>
    <hgroup><h1>"Interviews"</h1><p>"Everything you've recorded, and where to find it."</p></hgroup>
    <button on.click={download(@table.matching_rows())}>
      <Icon name={icons.download}/>"Download this list"
    </button>
  </header>
  <DataTable table={@table} label="Interviews" empty="None yet. Open a card to note one.">
    view cell(entry, field) {
      match field {
        "title" => <a class="row-link" href="/interviews/{entry.id}">{entry.title}</a>
        "recorded_on" => "{locale.date(entry.recorded_on)}"
        "risk" => <RiskBadge risk={entry.risk}/>
        else => "{@table.cell_text(entry, field)}"
      }
    }
  </DataTable>
}

fn download(entries: [Entry]) {
  var sheet = csv.Writer.for_people(',', [:words, :words, :general, :words, :words, :words])
  sheet.write_row(["Interview", "Program", "Recorded", "Card", "Checked copies", "Status"])
  for it in entries {
    sheet.write_row([
      it.title,
      it.program,
      "{it.recorded_on}",
      it.card,
      it.checked_copies,
      it.risk.label,
    ])
  }

  // Excel needs the byte-order mark to read accented letters.
  Files.download(File(["\u{feff}{sheet.take_text()}"], "interviews.csv"))
}

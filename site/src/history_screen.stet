// What has happened, in the whole register or to one thing in it.
import avatar { Avatar }
import locale
import ../../src/history
import ./layout { Shell }

view HistoryScreen() at "/history" in Shell {
  <title>"History"</title>
  <hgroup><h1>"History"</h1><p>"Every change to the register. Nobody can edit this."</p></hgroup>
  <Entries subject_id={none}/>
}

pub view HistorySection(subject_id: Text) {
  <section><h2>"History"</h2><Entries subject_id={subject_id}/></section>
}

view Entries(subject_id: Text?) {
  var cursor = ""
  live found = Server.history.page(subject_id, @cursor)

  page = @found else return

  if page.entries.is_empty() { <p class="empty">"Nothing has happened yet."</p> }
  <ul class="list history">
    for entry in page.entries {
      <li>
        <Avatar name={entry.signature.name}/>
        <div>
          <span class="event"><b>{entry.signature.name}</b>" {entry.text}"</span>
          <small>{locale.date_time(entry.signature.at)}</small>
        </div>
      </li>
    }
  </ul>
  <div class="row">
    if not @cursor.is_empty() {
      <button class="small" on.click={@cursor = ""}>"Newest"</button>
    }
    if page.older is some(older) {
      <button class="small" on.click={@cursor = older}>"Older"</button>
    }
  </div>
}

// Who did what, and when.
import server/backend { User }
import ./shown { Signature }
import ./state { State }

pub data Entry { key id: Text, signature: Signature, text: Text }

// `older` is the cursor for the next page, if there is one.
pub data HistoryPage { entries: List<Entry>, older: Text? }

// Gives the newest first. With no `subject_id`, it's the whole register's history. The first cursor
// is "".
export query page(user: User, db: State, subject_id: Text?, cursor: Text) -> HistoryPage {
  events = db.events(user, subject_id, cursor, limit: if subject_id is none { 50 } else { 8 })
  entries = events.items.map(((id, event)) => Entry {
    id,
    signature: shown.signature(db, event.stamp),
    text: event.text,
  })

  HistoryPage { entries, older: events.next }
}

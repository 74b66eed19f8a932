// What the server saves. Rows are held in memory, and each change is synced to a log on disk before
// the reply is sent.
part access
part consistency
part rules
part standing

import calls
import server/backend { User }
import server/members
import server/saved_state
import server/store
import ./records {
  CopyIndexes, CopyKey, Device, DeviceIndexes, DriveCopy, Event, EventIndexes, Interview,
  InterviewIndexes, Kind, Place, PlaceIndexes, Round, Stamp, UserName,
}
import ./roles { Role }
import ./safety { Need, UsableCopy }
import ./spelling { has_control_or_line_break, name_key }

pub type State {
  // By user id. Show these to others, and not email addresses.
  pub names: store.Table<Text, UserName> = store.Table(),
  pub places: store.Table<Text, Place, store.InMemory, PlaceIndexes> = store.Table(),
  pub devices: store.Table<Text, Device, store.InMemory, DeviceIndexes> = store.Table(),
  pub copies: store.Table<CopyKey, DriveCopy, store.InMemory, CopyIndexes> = store.Table(),
  pub wipes: store.Table<Round, Stamp> = store.Table(),
  pub write_offs: store.Table<Text, Stamp> = store.Table(),  // by the interview's id

  // The ids of all who sent someone's invitation, by the invited person's id. An invitation from
  // before this was saved has no row.
  pub inviters: store.Table<Text, List<Text>> = store.Table(),

  // These name the people who were interviewed, so other modules can only read them by access.stet.
  interviews: store.Table<Text, Interview, store.InMemory, InterviewIndexes> = store.Table(),
  history: store.Table<Text, Event, store.InMemory, EventIndexes> = store.Table(),
}

pub State is store.Tables

pub fn State.add_interview(edit self, id: Str, take row: Interview) { @interviews.insert(id, row) }
pub fn State.put_interview(edit self, id: Str, take row: Interview) { @interviews.put(id, row) }

pub fn State.remove_interview(edit self, id: Str) {
  _ = @copies.remove_range(:under(id))
  @write_offs.remove(id)
  @interviews.remove(id)
}

// The claim is here to keep the proof of the rules short.
pub fn State.add_wipe(edit self, card_id: Text, take stamp: Stamp) {
  claim if (old self).is_consistent() { @is_consistent() }

  @wipes.insert(@current_round(card_id), stamp)
}

// A change that may give an interview a card or a copy ends with this. Otherwise an old write-off
// would hide that interview's next loss.
pub fn State.end_write_offs_of_found(edit self, edit tx: saved_state.Tx) {
  claim every id: Text {
    if @write_offs.row(id) is not none { @has_no_copy_left(id) }
  }

  found = @write_offs.all().keys().filter(id => not @is_gone(id))
  for done, id in found {
    invariant @history_size() == (old self).history_size() + done
    invariant every other: Text {
      @write_offs.row(other)
        == if found[..done].has(other) { none } else { (old self).write_offs.row(other) }
    }

    title = @interviews.get(id)?.details.title else panic("a write-off goes with its interview")
    @write_offs.remove(id)
    @log(edit tx, "ended the write-off of “{title}”, since it has a card or a copy again", [id])
  }
}

pub fn State.log(edit self, edit tx: saved_state.Tx, text: Str, subject_ids: [Text] = []) {
  @history.insert(tx.new_id(), Event { stamp: Stamp(tx), text, subject_ids })
}

pub spec fn State.history_size(self) -> Int { @history.size() }

pub const database = saved_state.Database<State>.new()

// Users sign in with an email address that they've shown is theirs. Their session is in a cookie.
pub const store_options: saved_state.Options = saved_state.Options {
  members: members.Options {
    token_transport: :cookie,
    names: :confirmed_emails,
    // So that a producer who leaves can be removed by another.
    top_role: Role.producer.rank(),
  },
}

// The rows that the register is made of. A form shows the message that follows each `where`.
import time
import unicode
import server/saved_state { Tx }
import server/store
import ./spelling { name_key }

pub type UserName = Text
  where not it.is_blank() and it.char_count() <= 100, "Enter a name of up to 100 characters."

pub type Label = Text
  where not unicode.trim(it).is_empty() and it.char_count() <= 40,
    "Enter a name of up to 40 characters."

pub type Note = Text where it.char_count() <= 500, "Keep this to 500 characters."

// Who did something, and when.
pub data Stamp { user_id: Text, at: Moment }

pub fn Stamp.new(tx: Tx) -> Stamp { Stamp { user_id: tx.user_id, at: tx.now } }

// ## Places

pub data Place { name: Label, is_temporary: Bool = false }

pub data PlaceIndexes { name: store.Index<Text> }

pub PlaceIndexes is store.Indexes<Text, Place> {
  fn add_keys(edit self, _id: Text, place: Place) { @name.add(name_key(place.name)) }
}

// ## Cards and drives

pub type Kind = card | drive
pub type Whereabouts = kept(place_id: Text) | lost

pub data DeviceDetails { label: Label, note: Note = "" }

// A card or a drive. `placed` is the last change to its whereabouts. Only a drive is marked full or
// staying put.
pub data Device {
  kind: Kind,
  details: DeviceDetails,
  whereabouts: Whereabouts,
  placed: Stamp,
  is_full: Bool = false,
  is_staying_put: Bool = false,
}

pub data DeviceIndexes { label: store.Index<(Text, Text)>, place: store.Index<Text> }

pub DeviceIndexes is store.Indexes<Text, Device> {
  fn add_keys(edit self, _id: Text, device: Device) {
    @label.add((device.kind.name, name_key(device.details.label)))
    if device.whereabouts is :kept(place_id) { @place.add(place_id) }
  }
}

// ## Interviews

pub type Title = Text
  where not unicode.trim(it).is_empty() and it.char_count() <= 100,
    "Say who was interviewed, in up to 100 characters."

pub type Program = Text where it.char_count() <= 100, "Keep this to 100 characters."

pub data InterviewDetails {
  title: Title,
  recorded_on: time.Date,
  program: Program = "",
  note: Note = "",
}

// One use of a card, from when it's empty until it's wiped. This is the card's id, and the number
// of times that it had been wiped before.
pub type Round = (Text, Int)

// It's on its card until its round has a wipe.
pub data Interview { round: Round, details: InterviewDetails, noted: Stamp }

pub fn Interview.card_id(self) -> Text { @round.0 }

pub data InterviewIndexes { card: store.Index<Text>, round: store.Index<Round> }

pub InterviewIndexes is store.Indexes<Text, Interview> {
  fn add_keys(edit self, _id: Text, interview: Interview) {
    @card.add(interview.card_id())
    @round.add(interview.round)
  }
}

// ## Copies

// What the last person to listen to a copy found.
pub type Verdict = unheard | good(heard: Stamp) | faulty(heard: Stamp, problem: Note)

pub data DriveCopy { made: Stamp, verdict: Verdict = :unheard }

// The interview's id and the drive's. So a drive has at most one copy of an interview.
pub type CopyKey = (Text, Text)

pub data CopyIndexes { drive: store.Index<Text> }

pub CopyIndexes is store.Indexes<CopyKey, DriveCopy> {
  fn add_keys(edit self, key: CopyKey, _row: DriveCopy) { @drive.add(key.1) }
}

// ## History

// `text` follows the person's name, and has the labels as they were then. `subject_ids` are the
// cards, drives and interviews on whose screens it's shown.
pub data Event { stamp: Stamp, text: Text, subject_ids: List<Text> }

pub data EventIndexes { subject: store.Index<Text> }

pub EventIndexes is store.Indexes<Text, Event> {
  fn add_keys(edit self, _id: Text, event: Event) {
    for id in event.subject_ids { @subject.add(id) }
  }
}

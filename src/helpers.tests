// What the scenes share. Each helper makes the calls that the page would.
import calls { Edit, ExportCall, Seen }
import tasks
import time
import server/scenarios { Call, Reply, TestClient, kill, start }
import ./cards { CardStatus }
import ./copies
import ./devices
import ./history { HistoryPage }
import ./interviews
import ./marks { Mark }
import ./people { assistant, producer }
import ./places
import ./records { DeviceDetails, InterviewDetails, Kind, Note }
import ./shown { ShownCopy, ShownDevice, ShownInterview }
import ./write_offs

// The producer and her assistant Ann, with the ids of two places, a card and three drives. Red and
// Green are in the studio with the card, and Blue is at home.
pub data Team {
  producer: TestClient,
  ann: TestClient,
  studio: Text,
  home: Text,
  card: Text,
  red: Text,
  green: Text,
  blue: Text,
}

pub fn Team.new() -> Team {
  ann = assistant("Ann")
  (studio, home) = (ann.send(Server.places.add("Studio")), ann.send(Server.places.add("Home")))
  Team {
    producer: producer(),
    card: add_device(ann, :card, "SD 1", studio),
    red: add_device(ann, :drive, "Red", studio),
    green: add_device(ann, :drive, "Green", studio),
    blue: add_device(ann, :drive, "Blue", home),
    ann,
    studio,
    home,
  }
}

pub fn add_device(person: TestClient, kind: Kind, label: Str, place_id: Str) -> Text {
  person.send(Server.devices.add(kind, DeviceDetails { label }, place_id))
}

pub fn Team.device(self, id: Str) -> ShownDevice {
  listed = @ann.send(Server.devices.list(:card)) + @ann.send(Server.devices.list(:drive))
  listed.first_where(device => device.id == id) else panic("not listed")
}

pub fn Team.move(self, id: Str, place_id: Str) {
  @ann.send(Server.devices.move(Seen.of(@device(id)), place_id))
}

pub fn Team.lose(self, id: Str) { @ann.send(Server.devices.mark_lost(id)) }

pub fn Team.mark(self, id: Str, mark: Mark, is_on: Bool = true) {
  @ann.send(Server.marks.set(id, mark, is_on))
}

pub fn Team.relabel(self, id: Str, label: Str) {
  _ = @ann.send(Server.devices.update(id, Edit.of(@device(id).details, DeviceDetails { label })))
}

pub fn details_of(title: Str, day: Str = "2027-02-26") -> InterviewDetails {
  InterviewDetails { title, recorded_on: time.Date.parse(day) else panic("not a date") }
}

// Notes an interview on the team's card, and returns its id.
pub fn Team.note(self, title: Str) -> Text {
  @ann.send(Server.interviews.add(@card, details_of(title)))
}

pub fn Team.interview(self, id: Str) -> ShownInterview { @ann.send(Server.interviews.one(id)) }

pub fn Team.correct(self, person: TestClient, id: Str, details: InterviewDetails) {
  _ = person.send(Server.interviews.update(id, Edit.of(@interview(id).details, details)))
}

pub fn Team.remove_interview(self, id: Str) {
  @producer.send(Server.interviews.remove(Seen.of(@interview(id))))
}

pub fn Team.copy_to(self, id: Str, drive_id: Str) {
  _ = @ann.send(Server.copies.record(drive_id, [id], @interview(id).copies))
}

pub fn Team.copy_on(self, id: Str, drive_id: Str) -> ShownCopy {
  @interview(id).copies.first_where(it => it.drive.id == drive_id) else panic("no such copy")
}

pub fn Team.listen(self, id: Str, drive_id: Str) {
  _ = @ann.send(Server.copies.mark_good(Seen.of(@copy_on(id, drive_id))))
}

// Ann reports it, unless another person is given.
pub fn Team.find_faulty(
  self,
  id: Str,
  drive_id: Str,
  problem: Note = "",
  person: TestClient? = none,
) {
  (person else @ann).send(Server.copies.mark_faulty(id, drive_id, problem))
}

pub fn Team.take_check_back(self, id: Str, drive_id: Str) {
  @ann.send(Server.copies.mark_unheard(Seen.of(@copy_on(id, drive_id))))
}

pub fn Team.remove_copy(self, id: Str, drive_id: Str) {
  @ann.send(Server.copies.remove(Seen.of(@copy_on(id, drive_id))))
}

pub fn Team.copy_and_check(self, id: Str, drive_id: Str) {
  @copy_to(id, drive_id)
  @listen(id, drive_id)
}

// Notes an interview, and gives it checked copies on Red and Blue.
pub fn Team.note_safely(self, title: Str) -> Text {
  id = @note(title)
  @copy_and_check(id, @red)
  @copy_and_check(id, @blue)
  id
}

// Notes an interview that has copies on these drives. It's on SD 1 unless another card is given.
pub fn Team.note_with(
  self,
  title: Str,
  card_id: Text? = none,
  checked: [Text] = [],
  unheard: [Text] = [],
) -> Text {
  id = @ann.send(Server.interviews.add(card_id else @card, details_of(title)))
  for drive_id in checked { @copy_and_check(id, drive_id) }
  for drive_id in unheard { @copy_to(id, drive_id) }
  id
}

pub fn Team.status(self) -> CardStatus { @ann.send(Server.cards.one(@card)).status }

// The call that the wipe button would make, on a screen that was drawn just now.
pub fn Team.wiping(self) -> ExportCall<()> {
  Server.cards.wipe(Seen.of(@ann.send(Server.cards.one(@card)).contents))
}

pub fn Team.wipe(self) { @producer.send(@wiping()) }

pub fn Team.write_off(self, id: Str) { @producer.send(Server.write_offs.add(id)) }

// Every screen that gives a copy a row, with its buttons. One that's added here is tried by each
// test of those buttons.
pub type CopyScreen = listening | plan | card | drive | interview

// Where it shows the copy on Blue of the interview with this id, while that's unheard.
pub fn CopyScreen.address(self, team: Team, id: Str) -> Text {
  match self {
    :listening => "/listening"
    :plan => "/plan"
    :card => "/cards/{team.card}"
    :drive => "/drives/{team.blue}"
    :interview => "/interviews/{id}"
  }
}

// The newest page of the whole history, or of one thing's.
pub fn Team.history(self, subject_id: Text? = none) -> HistoryPage {
  @ann.send(Server.history.page(subject_id, ""))
}

// That page as a screen words it, with the newest entry first.
pub fn Team.entries(self, subject_id: Text? = none) -> List<Text> {
  @history(subject_id).entries.map(it => "{it.signature.name} {it.text}")
}

// Kills the server, and starts it again on what it had saved.
pub fn restart() {
  kill()
  start([])
}

// Each call has a turn at being started first, since a simulation only tries some of the orders.
pub fn race(one: Call, other: Call) -> (Reply, Reply) {
  is_swapped = each(false, true)
  both = if is_swapped { [other, one] } else { [one, other] }
  replies = simulate(only: [], () => tasks.map_index(2, i => both[i].send()))
  if is_swapped { (replies[1], replies[0]) } else { (replies[0], replies[1]) }
}

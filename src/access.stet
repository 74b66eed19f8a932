// Who may see and do what. The whole team shares one register, so reading it only takes a User,
// which the server gives to those who are signed in and to nobody else. Queries and mutations get
// their rows from these functions, and don't test the user themselves.
part of state

pub fn is_producer(user: User) -> Bool { user.role >= Role.producer.rank() }

pub fn check_is_producer(tx: saved_state.Tx, action: Str) {
  if tx.role < Role.producer.rank() { fail calls.forbidden("Only the producer can {action}.") }
}

// She may have been disabled since.
pub fn has_joined_as_producer(tx: saved_state.Tx, id: Str) -> Bool {
  tx.members.get(id) is some(member) and member.role >= Role.producer.rank() and not member.invited
}

pub fn State.check_may_retitle_or_redate(self, tx: saved_state.Tx, id: Text) {
  if tx.role >= Role.producer.rank() or not @has_copy_marked_good(id) { return }
  fail calls.forbidden(
    "A copy of this interview has been marked good, so only the producer can change its title or date. Note a new recording as a new interview, or ask the producer for a correction."
  )
}

pub fn State.place(self, _user: User, id: Str) -> Place {
  @places.get(id) else fail calls.not_found("That place is no longer listed.")
}

pub fn State.all_places(self, _user: User) -> List<(Text, Place)> { @places.all().to_list() }

pub fn State.device(self, _user: User, id: Str) -> Device {
  @devices.get(id) else fail calls.not_found("That card or drive is no longer listed.")
}

pub fn State.label_of(self, user: User, id: Str) -> Text { @device(user, id).details.label }

pub spec fn State.ids_of_kind(self, kind: Kind) -> [Text] {
  @devices.all().keys().filter(id => @devices.row(id)?.kind == kind)
}

pub fn State.device_ids(self, _user: User, kind: Kind) -> List<Text> {
  claim result == @ids_of_kind(kind)

  @devices.all().keys().filter(id => @devices.get(id)?.kind == kind)
}

pub fn State.device_of_kind(self, _user: User, id: Str, kind: Kind) -> Device {
  if @devices.get(id) is some(found) and found.kind == kind { return found }
  fail calls.not_found("That {kind.name} is no longer listed.")
}

pub fn State.interview(self, _user: User, id: Str) -> Interview {
  @interviews.get(id) else fail calls.not_found("That interview is no longer in the register.")
}

pub fn State.title_of(self, user: User, id: Str) -> Text { @interview(user, id).details.title }

pub fn State.interview_ids(self, _user: User) -> List<Text> { @interviews.all().keys() }

pub fn State.has_held_interviews(self, _user: User, card_id: Str) -> Bool {
  @interviews.count_by(it => it.card, card_id) > 0
}

pub fn State.copy_of(self, _user: User, interview_id: Str, drive_id: Str) -> DriveCopy {
  @copies.get((interview_id, drive_id))
    else fail calls.not_found("That copy is no longer in the register.")
}

pub fn State.drives_holding(self, _user: User, interview_id: Str) -> List<Text> {
  claim every drive_id in result { @copies.row((interview_id, drive_id)) is not none }
  claim every drive_id: Text {
    if @copies.row((interview_id, drive_id)) is not none { result.has(drive_id) }
  }

  @copies.all().under(interview_id).keys().map(key => key.1)
}

pub fn State.interviews_on_drive(self, _user: User, drive_id: Str) -> List<Text> {
  claim every id in result { @copies.row((id, drive_id)) is not none }
  claim every id: Text {
    if @copies.row((id, drive_id)) is not none { result.has(id) }
  }

  @copies.all_with_key(it => it.drive, drive_id).keys().map(key => key.0)
}

pub fn State.interviews_on_card(self, _user: User, card_id: Text) -> List<Text> {
  claim every id: Text { result.has(id) == @is_on_card(id, card_id) }

  @recorded_in(@current_round(card_id))
}

pub fn State.interviews_last_wiped(self, _user: User, card_id: Text) -> List<Text> {
  claim every id: Text { result.has(id) == @is_in_last_wipe(id, card_id) }

  @recorded_in((card_id, @wipes.count_under(card_id) - 1))
}

pub fn State.wipe_of(self, _user: User, round: Round) -> Stamp? { @wipes.get(round) }

pub fn State.last_wipe(self, _user: User, card_id: Str) -> Stamp? {
  @wipes.all().under(card_id).reversed().limit(1).values().first()
}

pub fn State.write_off_of(self, _user: User, id: Str) -> Stamp? { @write_offs.get(id) }

pub fn State.interviews_at_risk(self, _user: User) -> List<Text> {
  claim every id: Text {
    result.has(id) == (@interviews.row(id) is not none and not @is_safely_copied(id))
  }

  claim result == @ids_at_risk()

  @interviews.all().keys().filter(id => not @is_safe(id))
}

pub fn State.events(
  self,
  _user: User,
  subject_id: Text?,
  cursor: Str,
  limit: Int,
) -> store.Page<(Text, Event)> {
  id = subject_id
    else return @history.all().reversed().page(cursor, limit, (key, event) => (key, event))
  @history
    .all_with_key(it => it.subject, id)
    .reversed()
    .page(cursor, limit, (key, event) => (key, event))
}

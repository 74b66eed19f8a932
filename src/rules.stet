// The rules that every change has to follow. The headings and the numbers are those of NOTES.md,
// which has the rules in a user's words. A comment says what keeps those that the store can't.
//
// A change that breaks a rule saves nothing. Each `proved require` also shows that no mutation can
// break it, and a `guard_rule` is only checked as the change is made.
part of state

pub State is saved_state.Stored {
  keeps_members = true
  keeps_jobs = true
  staff_role = Role.producer.rank()  // The lowest rank for an export that takes `Staff`.

  // This runs after every change, whichever mutation, job or sign-up made it.
  fn rules(before: State, after: State, edit tx: saved_state.Tx) {
    rules_for_wipes(before, after, edit tx)
    rules_for_interviews(before, after, edit tx)
    rules_for_copies(before, after, edit tx)
    rules_for_write_offs(before, after, edit tx)
    rules_for_who_did_what(before, after, edit tx)
    rules_for_the_team(before, after, edit tx)
    rules_for_names(before, after, edit tx)
    rules_for_saved_rows(before, after, edit tx)

    // The harms that rules 1 and 6 are there to prevent. This function needs a `proved require` of
    // its own, or those in the functions above wouldn't be passed on to each mutation.
    if not tx.skips_proof {
      proved require wiping_loses_nothing(before, after)
      proved require if before.is_consistent() { no_write_off_outlasts_a_find(before, after) }
    }
  }

  // This runs after every change too, and on all the stored rows when a new release starts.
  fn invariants(before: State, after: State, edit checks: saved_state.Checks) {
    invariants_for_saved_rows(before, after, edit checks)

    // This reads every row, but only at a start, or while no card or drive is listed.
    rows_agree = before.devices.size() > 0 or after.all_rows_agree()
    checks.guard_rule("the register is consistent", rows_agree)

    // `have_passed` implies `rows_agree`, but the proof doesn't find that by itself.
    proved require if before.is_consistent() and rows_agree and checks.have_passed() {
      after.is_consistent()
    }
  }
}

// ## Wipes

fn rules_for_wipes(before: State, after: State, edit tx: saved_state.Tx) {
  // Rule 2
  kept_by_producer = tx.keeps_rule(
    "only the producer wipes a card, and that's never undone",
    producer_wipes(before, after, tx),
  )
  proved require kept_by_producer

  kept_in_hand =
    tx.keeps_rule("a lost or empty card isn't wiped", wiped_cards_are_in_use(before, after))
  proved require kept_in_hand

  // Rule 1
  kept_safe = tx.keeps_rule(
    "a card is only wiped when every interview on it is safe",
    wipes_are_safe(before, after),
  )
  proved require kept_safe
}

fn producer_wipes(before: State, after: State, tx: saved_state.Tx) -> Bool {
  after.wipes.all_changes(before.wipes, (_, old_wipe, new_wipe) => {
    old_wipe is none and new_wipe?.user_id == tx.user_id and tx.role >= Role.producer.rank()
  })
}

fn wiped_cards_are_in_use(before: State, after: State) -> Bool {
  after.wipes.all_changes(before.wipes, (round, _, _) => {
    not after.is_lost(round.0) and not after.recorded_in(round).is_empty()
  })
}

fn State.is_lost(self, device_id: Str) -> Bool { @devices.get(device_id)?.whereabouts == :lost }

fn wipes_are_safe(before: State, after: State) -> Bool {
  after.wipes.all_changes(before.wipes, (round, _, _) => {
    round == before.current_round(round.0) and after.recorded_in(round).all(id => after.is_safe(id))
  })
}

// The harm that the app is there to prevent. Whatever has just been wiped would outlive the loss of
// any one drive, and a fire in any one place.
spec fn wiping_loses_nothing(before: State, after: State) -> Bool {
  every id: Text {
    if after.is_wiped(id) and not before.is_wiped(id) {
      every destroyed: Text { after.would_outlive(id, destroyed) }
    }
  }
}

// `destroyed` is the id of a drive or of a place.
spec fn State.would_outlive(self, id: Text, destroyed: Text) -> Bool {
  (any drive_id: Text {
    drive_id != destroyed and @place_of_checked_copy(id, drive_id) is not none
  })
    and (any drive_id: Text {
      @place_of_checked_copy(id, drive_id) is some(place_id) and place_id != destroyed
    })
}

// ## Interviews

fn rules_for_interviews(before: State, after: State, edit tx: saved_state.Tx) {
  // Rule 3
  kept_on_card = tx.keeps_rule(
    "an interview stays on its card, unless the producer removes it",
    interviews_stay_put(before, after, tx),
  )
  proved require kept_on_card

  // Rule 4
  kept_identity = tx.keeps_rule(
    "only a producer changes the title or date of an interview that has a good copy",
    checked_interviews_keep_identity(before, after, tx),
  )
  proved require kept_identity

  // This is among NOTES.md's other rules.
  tx.guard_rule("no interview is given a date before 1900", new_dates_are_likely(before, after))
}

// A new interview also has to be in its card's current round, which no wipe has covered.
fn interviews_stay_put(before: State, after: State, tx: saved_state.Tx) -> Bool {
  after.interviews.all_changes(before.interviews, (_, old_row, new_row) => {
    current = new_row else return tx.role >= Role.producer.rank()
    current.round == (old_row?.round else after.current_round(current.card_id()))
  })
}

// Otherwise its checks could come to vouch for another recording.
fn checked_interviews_keep_identity(before: State, after: State, tx: saved_state.Tx) -> Bool {
  after.interviews.all_changes(before.interviews, (id, old_row, new_row) => {
    (some(previous), some(current)) = (old_row?.details, new_row?.details) else return true
    (current.title == previous.title and current.recorded_on == previous.recorded_on)
      or tx.role >= Role.producer.rank()
      or not before.has_copy_marked_good(id)
  })
}

// A `where` on the date would stop the server from starting on one that's already saved.
fn new_dates_are_likely(before: State, after: State) -> Bool {
  after.interviews.all_new_values(
    before.interviews,
    row => row.details.recorded_on,
    day => day.year >= 1900,
  )
}

// ## Copies
// Which copies count as checked is defined by `place_of_checked_copy`, in standing.stet. That a new
// copy begins unheard is part of `is_own_work`, below.

fn rules_for_copies(before: State, after: State, edit tx: saved_state.Tx) {
  // Rule 5
  kept_off_lost = tx.keeps_rule(
    "no copy is recorded on a lost drive, or found good there",
    lost_drives_gain_nothing(before, after),
  )
  proved require kept_off_lost
}

// A copy there can still be removed or found faulty, or have its verdict taken back.
fn lost_drives_gain_nothing(before: State, after: State) -> Bool {
  after.copies.all_changes(before.copies, (key, old_row, new_row) => {
    current = new_row else return true
    not after.is_lost(key.1) or (old_row?.made == current.made and current.verdict is not :good(_))
  })
}

// ## Write-offs
// That a write-off changes nothing else is claimed in write_offs.stet.

fn rules_for_write_offs(before: State, after: State, edit tx: saved_state.Tx) {
  // Rule 6
  kept_write_offs = tx.keeps_rule(
    "only a producer writes off an interview, and only one that has no copy left",
    producer_writes_off(before, after, tx),
  )
  proved require kept_write_offs

  // Rule 6
  tx.guard_rule(
    "a write-off ends when its interview has a card or a copy again",
    after.write_offs.all().keys().all(id => after.is_gone(id)),
  )
}

fn producer_writes_off(before: State, after: State, tx: saved_state.Tx) -> Bool {
  after.write_offs.all_changes(before.write_offs, (id, old_stamp, new_stamp) => {
    is_by_producer = tx.role >= Role.producer.rank()
    if new_stamp is none { return is_by_producer or not after.is_gone(id) }
    is_by_producer and old_stamp is none and is_signed(new_stamp, tx) and before.is_gone(id)
  })
}

// The harm that a write-off could do. One that stayed after its interview turned up would keep the
// banner down if it were lost again.
spec fn no_write_off_outlasts_a_find(before: State, after: State) -> Bool {
  every id: Text {
    if before.is_written_off(id) and after.write_offs.row(id) is not none {
      after.has_no_copy_left(id)
    }
  }
}

// ## Who did what

fn rules_for_who_did_what(before: State, after: State, edit tx: saved_state.Tx) {
  // Rule 7. `producer_wipes` and `producer_writes_off` test their own signatures.
  kept_own_name = tx.keeps_rule(
    "nobody records a copy or a check in someone else's name",
    copies_are_own_work(before, after, tx),
  )
  proved require kept_own_name

  kept_own_stamps = tx.keeps_rule(
    "nobody notes an interview, or moves a card or a drive, in someone else's name",
    notes_are_own_work(before, after, tx) and moves_are_own_work(before, after, tx),
  )
  proved require kept_own_stamps

  // Rule 8
  only_grows = after.history.all_old_rows(before.history, _ => false)
  kept_history = tx.keeps_rule("the history is only added to", only_grows)
  proved require kept_history

  kept_logged =
    tx.keeps_rule("every change to the register is in the history", is_logged(before, after))
  proved require kept_logged

  kept_renames = tx.keeps_rule(
    "a change of one's own name is in the history",
    rename_is_logged(before, after, tx),
  )
  proved require kept_renames

  kept_own_entries = tx.keeps_rule(
    "an entry in the history says truly who made it, and when",
    after.history.all_changes(before.history, (_, _, event) => is_signed(event?.stamp, tx)),
  )
  proved require kept_own_entries
}

fn copies_are_own_work(before: State, after: State, tx: saved_state.Tx) -> Bool {
  after.copies.all_changes(before.copies, (_, old_row, new_row) => {
    if new_row is some(current) { is_own_work(old_row, current, tx.user_id) } else { true }
  })
}

// A copy that's new, or has been made again, also has to begin unheard.
fn is_own_work(previous: DriveCopy?, current: DriveCopy, user_id: Str) -> Bool {
  match current.verdict {
    :unheard => current.made.user_id == user_id or previous?.made == current.made
    :good(heard) | :faulty(heard, _) => heard.user_id == user_id and previous?.made == current.made
  }
}

// A correction leaves an interview in the name of whoever noted it.
fn notes_are_own_work(before: State, after: State, tx: saved_state.Tx) -> Bool {
  after.interviews.all_changes(before.interviews, (_, old_row, new_row) => {
    current = new_row else return true
    previous = old_row else return is_signed(current.noted, tx)
    current.noted == previous.noted
  })
}

fn moves_are_own_work(before: State, after: State, tx: saved_state.Tx) -> Bool {
  after.devices.all_changes(before.devices, (_, old_row, new_row) => {
    current = new_row else return true
    is_signed(current.placed, tx)
      or (old_row?.placed == current.placed and old_row?.whereabouts == current.whereabouts)
  })
}

// This doesn't call Stamp.new, so that it would notice a mistake there.
fn is_signed(stamp: Stamp?, tx: saved_state.Tx) -> Bool {
  stamp is some(given) and given.user_id == tx.user_id and given.at == tx.now
}

// People's names and invitations belong to their accounts, and aren't part of the register.
fn is_logged(before: State, after: State) -> Bool {
  // A new table won't compile until it's listed here. Give it rules of its own too.
  State { history, places, devices, interviews, copies, wipes, write_offs, names: _, inviters: _ } =
    after
  if history.size() > before.history.size() { return true }

  places.all_changes(before.places, (_, _, _) => false)
    and devices.all_changes(before.devices, (_, _, _) => false)
    and interviews.all_changes(before.interviews, (_, _, _) => false)
    and copies.all_changes(before.copies, (_, _, _) => false)
    and wipes.all_changes(before.wipes, (_, _, _) => false)
    and write_offs.all_changes(before.write_offs, (_, _, _) => false)
}

// Every entry shows its maker's present name, so a rename changes how their old ones read.
fn rename_is_logged(before: State, after: State, tx: saved_state.Tx) -> Bool {
  after.history.size() > before.history.size()
    or after.names.all_changes(before.names, (id, old_name, new_name) => {
      id != tx.user_id or old_name is none or new_name is none or old_name == new_name
    })
}

// ## The team
// A rule can't see a reply, so access.stet keeps outsiders from reading. Only people.stet invites
// anyone or changes a role, and its exports take `Staff`.

fn rules_for_the_team(before: State, after: State, edit tx: saved_state.Tx) {
  // Rule 9. A proof doesn't know that a signed-in user's id is never empty, so it's only a guard.
  tx.guard_rule(
    "a visitor doesn't change the register",
    tx.user_id != "" or after.history.size() == before.history.size(),
  )

  // Rule 10
  tx.guard_rule(
    "an invitation ends when someone who sent it is disabled or demoted",
    after.inviters.all().to_list().all(((id, senders)) => invitation_may_stand(tx, id, senders)),
  )
}

fn invitation_may_stand(tx: saved_state.Tx, id: Str, sender_ids: [Text]) -> Bool {
  tx.members.get(id)?.invited != true or sender_ids.all(sender_id => {
    tx.members.get(sender_id) is some(sender)
      and sender.role >= Role.producer.rank()
      and not sender.disabled
  })
}

// ## Names
// These are among NOTES.md's other rules. They don't call names.stet, so that they would notice a
// mistake there. That a change of one's own name is in the history is part of rule 8, above.

fn rules_for_names(before: State, after: State, edit tx: saved_state.Tx) {
  only_own_name = after.names.all_changes(before.names, (id, _, _) => id == tx.user_id)
  tx.guard_rule(
    "only a producer can set someone else's name",
    only_own_name or tx.role >= Role.producer.rank(),
  )

  tx.guard_rule("nothing is given a name that's in use", new_names_are_free(before, after))
  tx.guard_rule(
    "no new name has a control character, or one that sets its direction",
    new_names_have_no_controls(before, after),
  )
}

// Unique indexes would stop the server from starting on rows that were saved under a looser
// `name_key`. This lets those be loaded, and renamed.
fn new_names_are_free(before: State, after: State) -> Bool {
  State { names, places, devices, .. } = after
  people_differ = names.all_new_values(
    before.names,
    name => name_key(name),
    key => names.all().values().count(name => name_key(name) == key) == 1,
  )

  places_differ = places.all_new_values(
    before.places,
    place => name_key(place.name),
    key => places.count_by(it => it.name, key) == 1,
  )

  devices_differ = devices.all_new_values(
    before.devices,
    device => (Text(device.kind.name), name_key(device.details.label)),
    key => devices.count_by(it => it.label, key) == 1,
  )

  people_differ and places_differ and devices_differ
}

fn new_names_have_no_controls(before: State, after: State) -> Bool {
  after.names.all_new_values(
    before.names,
    name => Text(name),
    name => not has_control_or_line_break(name),
  )
    and after.places.all_new_values(
      before.places,
      place => Text(place.name),
      name => not has_control_or_line_break(name),
    )
    and after.devices.all_new_values(
      before.devices,
      device => Text(device.details.label),
      label => not has_control_or_line_break(label),
    )
}

// ## Saved rows
// Rule 12 is kept by `stet check`, which compares the saved types with the folder saved/, and by
// judging only the names and dates that are new.

fn rules_for_saved_rows(before: State, after: State, edit tx: saved_state.Tx) {
  // Rule 11, since the interviews on a card and the copies on a drive rely on its kind.
  kept_kinds = tx.keeps_rule("a card stays a card, and a drive a drive", kinds_stay(before, after))
  proved require kept_kinds
}

fn invariants_for_saved_rows(before: State, after: State, edit checks: saved_state.Checks) {
  // Rule 11
  kept_places =
    checks.keeps_rule("things are only kept in listed places", places_exist(before, after))
  proved require kept_places

  kept_cards = checks.keeps_rule("each interview's card is listed", cards_exist(before, after))
  proved require kept_cards

  kept_copies =
    checks.keeps_rule("each copy's interview and drive are listed", copies_belong(before, after))
  proved require kept_copies
}

fn kinds_stay(before: State, after: State) -> Bool {
  after.devices.all_changes(before.devices, (_, old_device, new_device) => {
    old_device is none or new_device is none or old_device?.kind == new_device?.kind
  })
}

fn places_exist(before: State, after: State) -> Bool {
  State { places, devices, .. } = after
  is_listed = devices.all_new_values(
    before.devices,
    device => device.whereabouts,
    whereabouts => {
      if whereabouts is :kept(place_id) { places.has(place_id) } else { true }
    },
  )

  is_listed and places.all_changes(before.places, (id, _, _) => {
    places.has(id) or devices.count_by(it => it.place, id) == 0
  })
}

fn cards_exist(before: State, after: State) -> Bool {
  State { devices, interviews, .. } = after
  is_on_card = interviews.all_new_values(
    before.interviews,
    row => row.card_id(),
    id => devices.get(id)?.kind == :card,
  )

  is_on_card and devices.all_changes(before.devices, (id, _, _) => {
    devices.has(id) or interviews.count_by(it => it.card, id) == 0
  })
}

fn copies_belong(before: State, after: State) -> Bool {
  State { devices, copies, interviews, .. } = after
  has_both = copies.all_changes(before.copies, (key, old_row, new_row) => {
    is_new = old_row is none and new_row is not none
    not is_new or (interviews.has(key.0) and devices.get(key.1)?.kind == :drive)
  })

  drives_stay = devices.all_changes(before.devices, (id, _, _) => {
    devices.has(id) or copies.count_by(it => it.drive, id) == 0
  })

  interviews_stay = interviews.all_changes(before.interviews, (id, _, _) => {
    interviews.has(id) or copies.count_under(id) == 0
  })

  has_both and drives_stay and interviews_stay
}

// ## What the screens say
// These are about replies, so claims and the page keep them.
// - Rule 13: standing.stet works out what's safe each time that it's asked, and nothing saves that.
// - Rule 14: the claims on `list` in cards.stet and in risks.stet.
// - Rule 15: `Card.warns_truly`, in cards.stet.
// - Rule 16: `check_erasable`, in cards/erasing.stet, and site/src/go_ahead.stet.
// - Rule 17: the claims on `State.needs`, in standing.stet, and on `to_listen_to`, in drives.stet.
// - Rule 18: `mark_good`, in copies.stet, and site/src/good_check.stet.

// ## What the plan asks for
// - Rule 19: the claims in carries.stet.
// - Rule 20: the claims in remedies.stet and outline.stet.
// - Rule 21: the claims in outline.stet and marks.stet.

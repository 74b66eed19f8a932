// Every interview in one line, with where its checked copies are.
import fields
import time
import server/backend { User }
import ./shown { Risk, ShownCopy, ShownInterview }
import ./state { State }

pub data Entry {
  key id: Text,
  title: Text,
  program: Text,
  recorded_on: time.Date,
  card: Text,
  checked_copies: Text,
  risk: Risk,
}

pub Entry is fields.Fields

export query list(user: User, db: State) -> List<Entry> {
  db.interview_ids(user).map(id => entry_for(shown.interview(db, user, id)))
}

fn entry_for(interview: ShownInterview) -> Entry {
  Entry {
    id: interview.id,
    title: interview.details.title,
    program: interview.details.program,
    recorded_on: interview.details.recorded_on,
    card: describe_card(interview),
    checked_copies: interview.copies.filter_map(describe_if_checked).join(", "),
    risk: interview.risk,
  }
}

fn describe_card(interview: ShownInterview) -> Text {
  label = interview.card.details.label
  if interview.wiped is not none { return "{label} (wiped)" }
  if interview.card.place is none { "{label} (lost)" } else { label }
}

fn describe_if_checked(held: ShownCopy) -> Text? {
  place = try held.drive.place
  if held.sound is :good { "{held.drive.details.label} ({place.name})" } else { none }
}

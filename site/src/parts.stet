// Small things that several screens draw.
import icons { Icon }
import locale
import ../../src/plan
import ../../src/shown { Risk, ShownDevice, ShownInterview, Signature }
import ../../src/stock { Work }
import ./good_check { RememberCopy }

pub fn whereabouts(device: ShownDevice) -> Text { device.place?.name else "Lost" }

pub fn signed(signature: Signature) -> Text {
  "{signature.name}, {locale.moment_date(signature.at)}"
}

pub fn describe_work(work: Work) -> Text {
  (copies, listens) =
    (work.copies.with_noun("copy", "copies"), work.listens.with_noun("listen", "listens"))
  if work.copies == 0 {
    listens
  } else if work.listens == 0 {
    copies
  } else {
    "{copies} and {listens}"
  }
}

// Two lamps, one of which lights for each place that has a checked copy.
pub view Lamps(interview: ShownInterview) {
  live lit = interview.checked_places

  <span
    class="lamps"
    class.both={@lit == 2}
    role="img"
    aria-label="Checked in {@lit} of 2 places"
    data-tip="Checked in {@lit} of 2 places"
  >
    for lamp in 0..2 { <span class="lamp" class.lit={lamp < @lit}></span> }
  </span>
}

pub view Needs(interview: ShownInterview) {
  if interview.written_off is some(signature) {
    <p class="need written-off">
      <Icon name={icons.archive}/><span>"Written off by {signed(signature)}."</span>
    </p>
    return
  }

  for i, step in interview.needs key i {
    <p class="need">
      <Icon name={if step.need is :listen(_) { icons.headphones } else { icons.copy_plus }}/>
      <span>{step.text}</span>
    </p>

    // Someone may begin a listen on this advice, and only then go to a screen that has the copy's
    // buttons. The copy may have been made again by then, so the window remembers this one now.
    if step.need is :listen(unheard)
        and interview.copies.first_where(it => it.drive.id == unheard.drive_id) is some(held) {
      <RememberCopy held={held}/>
    }
  }
  if not interview.needs.is_empty() { <CarryHint interview_id={interview.id}/> }
}

// Every hint on a screen shares one call, which the screen doesn't wait for.
pub view CarryHint(interview_id: Text) {
  live savings = Server.plan.savings()

  saved = @savings?.get(interview_id) else return

  <p class="carry-hint">
    <Icon name={icons.luggage}/>
    <span>
      "Carrying drives first would save it {describe_work(saved)}. "
      <a href="/plan">"See the plan"</a>
    </span>
  </p>
}

pub table tone(risk: Risk) -> Literal {
  :safe                       => "success"
  :written_off                => "plain"
  :still_on_card              => "warning"
  :card_gone or :no_copy_left => "danger"
}

pub view RiskBadge(risk: Risk) { <span class="badge {tone(risk)}">{risk.label}</span> }

// Says what has become of the recording on the card.
pub view Original(interview: ShownInterview) {
  live card = interview.card

  <span class="original">
    if interview.wiped is none { "On " } else { "Wiped from " }
    <a href="/cards/{@card.id}">{@card.details.label}</a>
    if interview.wiped is some(wipe) {
      " by {signed(wipe)}"
    } else if @card.place is some(place) {
      ", kept at {place.name}"
    } else {
      ", which is lost"
    }
  </span>
}

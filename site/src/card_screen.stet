// One card, with the interviews that are on it.
import icons { Icon }
import ../../src/account
import ../../src/cards { Card }
import ../../src/places
import ./device_header { DeviceHeader }
import ./history_screen { HistorySection }
import ./interview_dialogs { InterviewDialog, NoteInterviewButton, OpenDialog }
import ./interview_panel { InterviewPanel }
import ./layout { Shell }
import ./parts { signed }
import ./still_needed { StillNeeded }
import ./wipe_button { WipeButton }

view CardScreen(id: Text) at "/cards/{id}" in Shell {
  live me = await Server.account.me()
  live card = await Server.cards.one(id)
  live all_places = await Server.places.list()
  var open: OpenDialog? = none

  <DeviceHeader device={@card.device} places={@all_places}/>
  <StillNeeded card={@card} role="alert"/>
  <Verdict card={@card} is_producer={@me.is_producer}/>
  <section>
    <header>
      <h2>"On this card"</h2>
      <div class="row">
        <NoteInterviewButton card={@card.device}/>
        if @card.interviews.size > 1 {
          <button on.click={@open = :copying(@card.interviews)}>
            <Icon name={icons.copy_plus}/>
            "Record copying them all"
          </button>
        }
      </div>
    </header>
    if @card.interviews.is_empty() {
      <p class="empty">
        "Note each interview as soon as it's recorded. The register can't protect one that it doesn't know of."
      </p>
    }
    for interview in @card.interviews {
      <InterviewPanel
        heading={interview.details.title}
        interview={interview}
        is_producer={@me.is_producer}
        on.open={@open = value}
      />
    }
  </section>
  <HistorySection subject_id={id}/>
  <InterviewDialog open={edit @open}/>
}

view Verdict(card: Card, is_producer: Bool) {
  live at_risk = card.interviews.count(it => it.risk is not :safe | :written_off)
  live tally = "At risk: {@at_risk} of {card.interviews.size.with_noun("interview", "interviews")}."

  <div class="banner is-{card.status.name}" role="status">
    match card.status {
      :safe => {
        <Icon name={icons.shield_check}/>
        <p>
          <strong>"Safe to wipe"</strong>
          <span>"Every interview has checked copies in two places."</span>
        </p>
        if is_producer {
          <WipeButton card={card}/>
        } else {
          <span>"Only the producer can mark it wiped."</span>
        }
      }
      :not_safe => {
        <Icon name={icons.hand}/>
        <p><strong>"Don't wipe this card yet"</strong><span>{@tally}</span></p>
      }
      :empty => {
        <Icon name={icons.card_sim}/>
        <p>
          <strong>"No interviews are noted on this card"</strong>
          if card.last_wipe is some(wipe) { <span>"Last wiped by {signed(wipe)}."</span> }
        </p>
      }
      :lost => {
        <Icon name={icons.map_pin_off}/>
        <p>
          <strong>"This card is lost"</strong> if not card.interviews.is_empty() {
            <span>{@tally}</span>
          }
        </p>
      }
    }
  </div>
}

// The dialogs that note an interview, and that work on one.
import editing { Draft }
import icons { Icon }
import locale
import ../../src/interviews
import ../../src/records { InterviewDetails }
import ../../src/shown { ShownDevice, ShownInterview }
import ../../src/write_offs
import ./forms { Field, FormButtons, FormDialog }
import ./record_copies { RecordCopiesDialog }

pub view NoteInterviewButton(card: ShownDevice) {
  var is_open = false

  <button on.click={@is_open = true}><Icon name={icons.mic}/>"Note an interview"</button>
  if @is_open {
    <NewInterviewDialog card={card} on.close={@is_open = false}/>
  }
}

view NewInterviewDialog(card: ShownDevice, on.close) {
  var today = locale.local_date(Clock.now())
  var draft = Draft<InterviewDetails>.blank()
    .preset((edit new) => if @today is some(day) { new.recorded_on.set(day) })

  <FormDialog title="New interview on {card.details.label}" on.close={on.close()}>
    <form
      edits={edit @draft}
      key={card.id}
      on.submit={
        _ = await Server.interviews.add(card.id, form)
        on.close()
      }
    >
      <InterviewFields details={edit @draft}/>
      <FormButtons submit="Note it" on.cancel={on.close()}/>
    </form>
  </FormDialog>
}

// The interviews are as they were when the dialog opened.
pub type OpenDialog =
  | editing(ShownInterview)
  | copying(List<ShownInterview>)
  | writing_off(ShownInterview)

// A screen draws this once. An interview's panel can't, since a wipe takes that off a card's
// screen.
pub view InterviewDialog(edit open: OpenDialog?) {
  match @open {
    some(:editing(interview)) => <EditInterviewDialog
      interview={interview}
      on.close={@open = none}
    />
    some(:copying(listed)) => <RecordCopiesDialog interviews={listed} on.close={@open = none}/>
    some(:writing_off(interview)) => <WriteOffDialog interview={interview} on.close={@open = none}/>
    none => {}
  }
}

view EditInterviewDialog(interview: ShownInterview, on.close) {
  // The form follows this, to show what a colleague changes meanwhile.
  live latest = Server.interviews.one(interview.id)
  var draft = Draft.of(@latest?.details else interview.details)

  <FormDialog title="Edit this interview" on.close={on.close()}>
    <form
      edits={edit @draft}
      key={interview.id}
      on.submit={
        await Server.interviews.update(interview.id, form)
        on.close()
      }
    >
      <InterviewFields details={edit @draft}/>
      <FormButtons submit="Save" on.cancel={on.close()}/>
    </form>
  </FormDialog>
}

view InterviewFields(edit details: Draft<InterviewDetails>) {
  <Field
    label="Who was interviewed"
    value={edit @details.title}
    required
    autofocus
    autocomplete="off"
  />

  // Without `min`, the field would refuse a short year itself, in other words than the server's.
  <Field
    label="Recorded on"
    type="date"
    min="0001-01-01"
    value={edit @details.recorded_on}
    required
  />
  <Field label="Program" value={edit @details.program} placeholder="Optional"/>
  <Field
    label="Note"
    value={edit @details.note}
    placeholder="File names, or what to listen for"
    autocomplete="off"
  />
}

// If a copy is recorded meanwhile, this stays open, and the server's refusal says so.
view WriteOffDialog(interview: ShownInterview, on.close) {
  <FormDialog title="Write off “{interview.details.title}”?" on.close={on.close()}>
    <form
      on.submit={
        await Server.write_offs.add(interview.id)
        on.close()
      }
    >
      <p>"It stays in the catalog, but is no longer counted as at risk."</p>
      <p class="muted">"You can take this back. It also ends if its card or a copy turns up."</p>
      <FormButtons submit="Write it off" on.cancel={on.close()}/>
    </form>
  </FormDialog>
}

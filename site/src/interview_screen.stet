// One interview, which can still be copied and checked here after its card has been wiped.
import ../../src/account
import ../../src/interviews
import ./history_screen { HistorySection }
import ./interview_dialogs { InterviewDialog, OpenDialog }
import ./interview_panel { InterviewPanel }
import ./layout { Shell }
import ./parts { Original }

view InterviewScreen(id: Text) at "/interviews/{id}" in Shell {
  live me = await Server.account.me()
  live interview = await Server.interviews.one(id)
  var open: OpenDialog? = none

  <title>{@interview.details.title}</title>
  <hgroup>
    <h1>{@interview.details.title}</h1>
    <p><Original interview={@interview}/></p>
  </hgroup>
  <InterviewPanel
    heading="Copies"
    interview={@interview}
    is_producer={@me.is_producer}
    on.open={@open = value}
  />
  <HistorySection subject_id={id}/>
  <InterviewDialog open={edit @open}/>
}

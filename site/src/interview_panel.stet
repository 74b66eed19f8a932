// An interview, with its copies and what it still lacks.
import calls
import icons { Icon }
import locale
import router
import widgets/dialog
import widgets/menus
import ../../src/interviews
import ../../src/shown { ShownInterview }
import ./copy_row { CopyRow }
import ./interview_dialogs { OpenDialog }
import ./parts { Lamps, Needs, RiskBadge, whereabouts }

pub view InterviewPanel(
  heading: Str,
  interview: ShownInterview,
  is_producer: Bool,
  on.open: OpenDialog,
) {
  live details = interview.details

  <article class="card stack interview">
    <header class="row">
      <hgroup>
        <h3>{heading}</h3>
        <p class="muted">
          if not @details.program.is_blank() { "{@details.program} · " }
          "Recorded {locale.date(@details.recorded_on)}"
        </p>
      </hgroup>
      <div class="row end">
        <Lamps interview={interview}/>
        <RiskBadge risk={interview.risk}/>
        <InterviewMenu
          interview={interview}
          is_producer={is_producer}
          on.edit={on.open(:editing(interview))}
        />
      </div>
    </header>
    if not @details.note.is_blank() { <p>{@details.note}</p> }
    if interview.risk != :safe { <div class="lacking"><Needs interview={interview}/></div> }
    if not interview.copies.is_empty() {
      <ul class="list">
        for held in interview.copies key held.drive.id {
          <CopyRow held={held} title={@details.title}>
            <a href="/drives/{held.drive.id}">{held.drive.details.label}</a>
            " ({whereabouts(held.drive)})"
          </CopyRow>
        }
      </ul>
    }
    <div class="row">
      <button
        class="small"
        aria-label="Record a copy of {@details.title}"
        on.click={on.open(:copying([interview]))}
      >
        <Icon name={icons.copy_plus}/>
        "Record a copy"
      </button>
    </div>
  </article>
}

view InterviewMenu(interview: ShownInterview, is_producer: Bool, on.edit) {
  live decision = calls.deciding_on(interview)

  fn remove() {
    detail = "It will no longer stop its card from being wiped, and its copies will be forgotten."
    if await dialog.confirm(
      "Remove “{interview.details.title}”?",
      detail: detail,
      accept: "Remove it",
      is_destructive: true,
    ) {
      await Server.interviews.remove(@decision.seen)
      router.replace("/cards/{interview.card.id}")
    }
  }

  <menus.Menu class="ghost icon small" aria-label="More for {interview.details.title}">
    view label() { <Icon name={icons.ellipsis}/> }
    <menus.MenuItem on.click={on.edit()}>"Edit"</menus.MenuItem>
    if is_producer {
      <menus.MenuItem on.click={await remove()}>"Remove"</menus.MenuItem>
    }
  </menus.Menu>
}

// An interview, with its copies and what it still lacks.
import calls
import icons { Icon }
import locale
import router
import widgets/dialog
import widgets/menus
import ../../src/interviews
import ../../src/shown { ShownInterview }
import ../../src/write_offs
import ./copy_row { CopyRow }
import ./interview_dialogs { OpenDialog }
import ./parts { Lamps, Needs, RiskBadge, whereabouts }

pub view InterviewPanel(
  heading: Str,
  interview: ShownInterview,
  is_producer: Bool,
  on.open: OpenDialog,
) {
  live details = interview.details

  <article class="card stack interview">
    <header class="row">
      <hgroup>
        <h3>{heading}</h3>
        <p class="muted">
          if not @details.program.is_blank() { "{@details.program} · " }
          "Recorded {locale.date(@details.recorded_on)}"
        </p>
      </hgroup>
      <div class="row end">
        <Lamps interview={interview}/>
        <RiskBadge risk={interview.risk}/>
        <InterviewMenu interview={interview} is_producer={is_producer} on.open={on.open(value)}/>
      </div>
    </header>
    if not @details.note.is_blank() { <p>{@details.note}</p> }
    if interview.risk != :safe {
      <div class="lacking" class.is-written-off={interview.risk is :written_off}>
        <Needs interview={interview}/>
      </div>
    }
    if not interview.copies.is_empty() {
      <ul class="list">
        for held in interview.copies key held.drive.id {
          <CopyRow held={held} title={@details.title}>
            <a href="/drives/{held.drive.id}">{held.drive.details.label}</a>
            " ({whereabouts(held.drive)})"
          </CopyRow>
        }
      </ul>
    }
    <div class="row">
      <button
        class="small"
        aria-label="Record a copy of {@details.title}"
        on.click={on.open(:copying([interview]))}
      >
        <Icon name={icons.copy_plus}/>
        "Record a copy"
      </button>
    </div>
  </article>
}

view InterviewMenu(interview: ShownInterview, is_producer: Bool, on.open: OpenDialog) {
  live decision = calls.deciding_on(interview)

  fn remove() {
    detail = "It will no longer stop its card from being wiped, and its copies will be forgotten."
    if await dialog.confirm(
      "Remove “{interview.details.title}”?",
      detail: detail,
      accept: "Remove it",
      is_destructive: true,
    ) {
      await Server.interviews.remove(@decision.seen)
      router.replace("/cards/{interview.card.id}")
    }
  }

  <menus.Menu class="ghost icon small" aria-label="More for {interview.details.title}">
    view label() { <Icon name={icons.ellipsis}/> }
    <menus.MenuItem on.click={on.open(:editing(interview))}>"Edit"</menus.MenuItem>
    if is_producer {
      if interview.risk is :no_copy_left {
        <menus.MenuItem on.click={on.open(:writing_off(interview))}>"Write off"</menus.MenuItem>
      }
      if interview.risk is :written_off {
        <menus.MenuItem on.click={await Server.write_offs.take_back(interview.id)}>
          "Take back the write-off"
        </menus.MenuItem>
      }
      <menus.MenuItem on.click={await remove()}>"Remove"</menus.MenuItem>
    }
  </menus.Menu>
}

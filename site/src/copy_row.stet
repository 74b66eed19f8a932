// One copy in a list, with the buttons that say how it sounded.
import calls
import icons { Icon }
import widgets/dialog
import widgets/menus
import ../../src/copies
import ../../src/drives { ListedCopy }
import ../../src/shown { ShownCopy, Sound }
import ./fault_dialog { report_fault }
import ./good_check { RememberCopy, announce_check, check_known_copy }
import ./parts { RiskBadge, signed }

pub view CopiesOnDrive(listed: [ListedCopy]) {
  <ul class="list">
    for row in listed key row.held.interview_id row_height 64 {
      <CopyRow held={row.held} title={row.title}>
        <a href="/interviews/{row.held.interview_id}">{row.title}</a>
        if row.risk != :safe { " " <RiskBadge risk={row.risk}/> }
      </CopyRow>
    }
  </ul>
}

// `title` is its interview's. `children` is the row's heading, which depends on the list.
pub view CopyRow(held: ShownCopy, title: Str, children: view()) {
  <li class="copy" tabindex="-1">
    <div>
      <span class="what">children()</span>
      <small>
        "Copied by {signed(held.made)}"
        if held.heard is some(heard) { " · Heard by {signed(heard)}" }
      </small>
      if not held.problem.is_blank() { <small class="problem">{held.problem}</small> }
    </div>
    <div class="row actions">
      (word, tone) = status_of(held.sound, is_lost: held.drive.place is none)
      <span class="status {tone}">{word}</span>
      <CopyButtons held={held} title={title}/>
    </div>
    <RememberCopy held={held}/>
  </li>
}

table status_of(sound: Sound, is_lost: Bool) -> (Str, Literal) {
  _        | true  => ("Drive lost", "danger")
  :unheard | false => ("Not heard yet", "warning")
  :good    | false => ("Checked", "success")
  :faulty  | false => ("Faulty", "danger")
}

view CopyButtons(held: ShownCopy, title: Str) {
  live name = "{title} on {held.drive.details.label}"
  live decision = calls.deciding_on(held)
  live can_be_played = held.drive.place is not none

  fn sounds_good() {
    heard_at = await check_known_copy(@decision.seen, title)
    announce_check(held, title, heard_at)
  }

  fn remove() {
    detail = "Do this if it has been deleted from the drive, or was never there."
    if await dialog.confirm(
      "Remove the copy of {@name}?",
      detail: detail,
      accept: "Remove it",
      is_destructive: true,
    ) {
      await Server.copies.remove(@decision.seen)
    }
  }

  // These stay side by side when a phone's row wraps.
  <div class="row buttons">
    if @can_be_played and held.sound is :unheard {
      <button class="small" aria-label="Sounds good: {@name}" on.click={await sounds_good()}>
        <Icon name={icons.headphones}/>
        "Sounds good"
      </button>
      <button
        class="small"
        aria-label="Sounds faulty: {@name}"
        on.click={report_fault(held, @name)}
      >
        "Sounds faulty"
      </button>
    }
    <menus.Menu class="ghost icon small" aria-label="More for {@name}">
      view label() { <Icon name={icons.ellipsis}/> }
      if @can_be_played and held.sound != :unheard {
        // This isn't announced, since the verdict that it replaces couldn't be put back.
        <menus.MenuItem on.click={_ = await check_known_copy(@decision.seen, title)}>
          "I listened again, and it's good"
        </menus.MenuItem>
        <menus.MenuItem on.click={report_fault(held, @name)}>"Report a fault"</menus.MenuItem>
        <menus.MenuItem on.click={await Server.copies.mark_unheard(@decision.seen)}>
          "Nobody has listened to it"
        </menus.MenuItem>
      }
      <menus.MenuItem on.click={await remove()}>"Remove this copy"</menus.MenuItem>
    </menus.Menu>
  </div>
}

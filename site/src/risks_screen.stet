// Every interview that isn't safe, with the most urgent first.
import icons { Icon }
import ../../src/risks
import ../../src/shown { Risk, ShownInterview }
import ./board { Board, TileGroup }
import ./layout { Shell }
import ./parts { Lamps, Needs, Original, tone }

// Gives a group's heading and its meaning.
table describe(risk: Risk) -> (Str, Str) {
  :no_copy_left  => ("No copy left", "The card is gone, and no drive has a usable copy.")
  :card_gone     => ("The card is gone, so do these first", "Their copies are all that's left.")
  :still_on_card => ("Still on their cards", "These are why a card can't be wiped yet.")
  :written_off   => ("Written off", "These are gone for good, and no longer raise the alarm.")
  :safe          => ("Safe", "These are checked in two places.")
}

view RisksScreen() at "/at-risk" in Shell {
  live at_risk = await Server.risks.list()

  <title>"At risk"</title>
  <hgroup>
    <h1>"At risk"</h1>
    <p>
      "An interview is listed here while it lacks checked copies on two drives in different places."
    </p>
  </hgroup>
  if @at_risk.is_empty() {
    <div class="banner is-safe">
      <Icon name={icons.shield_check}/><p><strong>"Nothing is at risk"</strong></p>
    </div>
  }
  <Board>
    for risk in Risk.all.reversed() key risk {
      group = @at_risk.filter(it => it.risk == risk)
      if not group.is_empty() { <RiskGroup risk={risk} group={group}/> }
    }
  </Board>
}

// Losing an archive drive can put years of interviews at risk at once.
const tiles_at_a_time = 30

view RiskGroup(risk: Risk, group: [ShownInterview]) {
  var limit = tiles_at_a_time

  (heading, meaning) = describe(risk)

  <TileGroup heading={heading} meaning={meaning} tone={tone(risk)} count={group.size}>
    for interview in group[..min(group.size, @limit)] { <RiskTile interview={interview}/> }
    if group.size > @limit {
      <button on.click={@limit += tiles_at_a_time}>"Show more ({group.size - @limit} left)"</button>
    }
  </TileGroup>
}

view RiskTile(interview: ShownInterview) {
  <article class="card stack">
    <hgroup>
      <div class="row">
        <h3><a href="/interviews/{interview.id}">{interview.details.title}</a></h3>
        <span class="end"><Lamps interview={interview}/></span>
      </div>
      <p><Original interview={interview}/></p>
    </hgroup>
    <Needs interview={interview}/>
  </article>
}

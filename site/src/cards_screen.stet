// The first screen, which says which cards can be reused.
import icons { Icon }
import ../../src/account
import ../../src/cards { Card, CardStatus }
import ../../src/places
import ../../src/risks
import ./board { Board, TileGroup }
import ./card_tile { CardTile }
import ./device_dialogs { AddDeviceButton }
import ./layout { Shell }

// Gives a group's heading, its meaning and its tone.
table describe(status: CardStatus) -> (Str, Str, Literal) {
  :safe     => ("Safe to wipe", "Every interview has checked copies in two places.", "success")
  :not_safe => ("Don't wipe yet", "These lack a copy, or someone to listen to one.", "warning")
  :empty    => ("Empty", "No interviews are noted on these.", "plain")
  :lost     => ("Lost", "What was on these now depends on its copies.", "danger")
}

view CardsScreen() at "/" in Shell {
  live me = await Server.account.me()
  live all_places = await Server.places.list()
  live all_cards = await Server.cards.list()
  live tally = await Server.risks.tally()
  live safe_count = @all_cards.count(card => card.status is :safe)

  <title>"Cards"</title>
  <header>
    <h1>
      if @all_cards.is_empty() {
        "Start your register"
      } else if @safe_count == 0 {
        "No card is ready to wipe"
      } else {
        "{@safe_count.with_noun("card is", "cards are")} safe to wipe"
      }
    </h1>
    if not @all_places.is_empty() { <AddDeviceButton kind={:card} places={@all_places}/> }
  </header>
  if @all_cards.is_empty() { <FirstSteps/> }
  if @tally.without_card > 0 { <Alarm count={@tally.without_card}/> }
  <Board>
    for status in CardStatus.all key status {
      group = @all_cards.filter(card => card.status == status)
      <CardGroup status={status} group={group} is_producer={@me.is_producer}/>
    }
  </Board>
}

view Alarm(count: Int) {
  <div class="banner is-lost">
    <Icon name={icons.siren}/>
    <p>
      <strong>
        "{count.with_noun("interview is", "interviews are")} at risk, with no card to fall back on"
      </strong>
    </p>
    <a class="button" href="/at-risk">"See which"</a>
  </div>
}

view CardGroup(status: CardStatus, group: [Card], is_producer: Bool) {
  if group.is_empty() { return }

  (heading, meaning, tone) = describe(status)

  <TileGroup
    id="cards-{status.name}"
    heading={heading}
    meaning={meaning}
    tone={tone}
    count={group.size}
  >
    // Those with a warning come first.
    for card in group.sorted_by(it => it.still_needed.is_empty()) key card.device.id {
      <CardTile card={card} is_producer={is_producer}/>
    }
  </TileGroup>
}

view FirstSteps() {
  <div class="columns">
    <div class="card stack">
      <h2>"1. Places and drives"</h2>
      <p>"List where you keep things, and a drive in at least two of those places."</p>
      <a href="/drives">"Go to drives and places"</a>
    </div>
    <div class="card stack">
      <h2>"2. Cards"</h2>
      <p>"Add your memory cards here, and note each interview on the card that it's on."</p>
    </div>
    <div class="card stack">
      <h2>"3. Copy and listen"</h2>
      <p>"A card is safe to wipe once all its interviews have been checked in two places."</p>
    </div>
  </div>
}

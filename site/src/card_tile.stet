// One card on the first screen, with what each of its interviews still lacks.
import ../../src/cards { Card }
import ./parts { Lamps, Needs, signed, whereabouts }
import ./still_needed { StillNeeded }
import ./wipe_button { WipeButton }

pub view CardTile(card: Card, is_producer: Bool) {
  live device = card.device

  <article
    class="card stack tile is-{card.status.name}"
    class.is-needed={not card.still_needed.is_empty()}
  >
    <header>
      <CardPicture/>
      <div>
        <h3><a href="/cards/{@device.id}">{@device.details.label}</a></h3>
        <p class="muted summary">
          {whereabouts(@device)}
          if not card.interviews.is_empty() {
            " · {card.interviews.size.with_noun("interview", "interviews")}"
          }
        </p>
      </div>
    </header>
    <StillNeeded card={card}/>
    for interview in card.interviews {
      <div class="recording">
        <p class="title">
          <a href="/interviews/{interview.id}">{interview.details.title}</a>
          <Lamps interview={interview}/>
        </p>
        <Needs interview={interview}/>
      </div>
    }
    if card.status is :empty and card.last_wipe is some(wipe) {
      <p class="muted recording">"Wiped by {signed(wipe)}"</p>
    }
    if is_producer and card.status is :safe { <WipeButton card={card}/> }
  </article>
}

view CardPicture() {
  <svg class="picture" viewBox="0 0 36 46" aria-hidden="true">
    <path d="M4 0h22l10 10v32a4 4 0 0 1-4 4H4a4 4 0 0 1-4-4V4a4 4 0 0 1 4-4z" fill="currentColor"/>
    <path d="M7 4v7M12 4v7M17 4v7M22 4v7" stroke="#f3d88a" stroke-width="3"/>
    <rect x="4" y="17" width="28" height="25" rx="2" fill="#fffdf7"/>
    <path
      d="M10 28v3M14 25v9M18 22v15M22 26v7M26 28v3"
      stroke="currentColor"
      stroke-width="2"
      stroke-linecap="round"
    />
  </svg>
}

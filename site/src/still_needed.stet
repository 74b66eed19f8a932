// What an empty card may still hold that's at risk. The app can't know whether a card that's marked
// wiped has been erased. If it hasn't, it may be the best way to rescue an interview.
import icons { Icon }
import ../../src/cards { Card }

pub view StillNeeded(card: Card, ...div) {
  if card.still_needed.is_empty() { return }

  <div class="needed" ...>
    <Icon name={icons.triangle_alert}/>
    <div>
      <strong>
        "If {card.device.details.label} hasn't been erased yet, don't erase it or record on it"
      </strong>
      <p>"It may still hold what's now at risk:"</p>
      <ul>
        for recording in card.still_needed {
          <li><a href="/interviews/{recording.id}">{recording.title}</a></li>
        }
      </ul>
    </div>
  </div>
}

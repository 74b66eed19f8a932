// Telling the producer to erase a card, for just as long as that's true.
import widgets/toasts
import ../../src/cards { Contents }

// What was wiped, by the card's id.
var watched = Map<Text, Contents>()

// Call this once the card has passed `check_erasable`.
pub fn give_go_ahead(wiped: Contents) { @watched[wiped.card_id] = wiped }

fn end_go_ahead(card_id: Str, warning: Text?) {
  if @watched.swap_remove(card_id) is none { return }
  if warning is some(text) { toasts.show(text, kind: :error, duration: 0s) }
}

// The layout draws this once.
pub view GoAheads() {
  for wiped in @watched.values() key wiped.card_id { <GoAhead wiped={wiped}/> }
}

// The message is this view's, so it can't outlast the query that would take it down.
view GoAhead(wiped: Contents) {
  live warning = Server.cards.warning_against_erasing(wiped)

  task watch {
    restart on @warning

    if @warning is some(some(text)) { end_go_ahead(wiped.card_id, text) }
  }

  task tell {
    // Only a toast that has a button can be taken down.
    text = "{wiped.label} passed the test. You can erase it now."
    _ = await toasts.show_with_button(text, "OK", kind: :success, duration: 15s)

    // A tab that's hidden or offline hasn't heard what happened while that showed.
    loop {
      missed = await Server.cards.warning_against_erasing(wiped) catch _ {
        await sleep(5s)
        continue
      }

      end_go_ahead(wiped.card_id, missed)
      return
    }
  }
}

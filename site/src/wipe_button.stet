// The producer's button. Nobody else is shown it, and the server would refuse them.
import calls { Seen }
import icons { Icon }
import ../../src/cards { Card, Contents }
import ./forms { FormButtons, FormDialog }
import ./go_ahead { give_go_ahead }

// The card that she's being asked about, as it was when she pressed its button. If it stops being
// safe meanwhile, the question stays open, and the server's refusal tells her not to erase it.
var asked_about: Contents? = none

pub view WipeButton(card: Card) {
  <button
    class="primary"
    aria-label="Mark {card.device.details.label} wiped"
    on.click={@asked_about = card.contents}
  >
    <Icon name={icons.eraser}/>
    "Mark wiped"
  </button>
}

// The layout draws this once.
pub view WipeQuestion() {
  if @asked_about is some(contents) {
    <WipeDialog contents={contents} on.close={@asked_about = none}/>
  }
}

// This shows nothing but `contents`, so the server compares all that she has read.
view WipeDialog(contents: Contents, on.close) {
  var is_marked = false

  // If the wipe is saved but the last check fails, another press repeats only the check.
  fn confirm() {
    if not @is_marked {
      // allow(unchecked-edit): the card is a snapshot, which no refresh changes.
      await Server.cards.wipe(Seen.of(contents))
      @is_marked = true
    }

    await Server.cards.check_erasable(contents)
    give_go_ahead(contents)
    on.close()
  }

  <FormDialog title="Wipe {contents.label}?" on.close={on.close()}>
    <form on.submit={await confirm()}>
      <p>"Check that the card holds nothing but:"</p>
      <ul class="list">
        for recording in contents.recordings {
          <li><Icon name={icons.mic}/><div>{recording.title}</div></li>
        }
      </ul>
      <p class="muted">
        "The copies are tested again when you confirm. Wait for that before you erase it."
      </p>
      <FormButtons submit="Test and mark wiped" on.cancel={on.close()}/>
    </form>
  </FormDialog>
}

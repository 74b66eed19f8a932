// The dialog that reports a fault in a copy.
import ../../src/copies
import ../../src/shown { ShownCopy }
import ./forms { Field, FormButtons, FormDialog }

// The copy and its name. They're kept here and not in its row, which leaves the screen if someone
// else finds the copy good or wipes its card.
var reported: (ShownCopy, Text)? = none

pub fn report_fault(held: ShownCopy, name: Str) { @reported = (held, name) }

// The layout draws this once.
pub view FaultReport() {
  if @reported is some((held, name)) {
    <FaultDialog held={held} name={name} on.close={@reported = none}/>
  }
}

view FaultDialog(held: ShownCopy, name: Str, on.close) {
  <FormDialog title="A fault in {name}" on.close={on.close()}>
    <form
      on.submit={
        await Server.copies.mark_faulty(held.interview_id, held.drive.id, form)
        on.close()
      }
    >
      <Field
        label="What's wrong with it"
        name="problem"
        placeholder="Cuts out after 12 minutes"
        autofocus
        autocomplete="off"
      />
      <p class="muted">"It won't count until it's copied again, or someone finds it good."</p>
      <FormButtons submit="Mark faulty" on.cancel={on.close()}/>
    </form>
  </FormDialog>
}

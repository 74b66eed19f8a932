// The dialogs that change the list of places.
import ../../src/places
import ./forms { Field, FormButtons, FormDialog }

pub view NewPlaceDialog(on.close) {
  <FormDialog title="New place" on.close={on.close()}>
    <form
      on.submit={
        _ = await Server.places.add(form)
        on.close()
      }
    >
      <Field label="Name" name="name" placeholder="Studio" required autofocus autocomplete="off"/>
      <p class="muted">
        "List one place for each building. Two rooms that one fire or one burglar could reach are the same place."
      </p>
      <FormButtons submit="Add place" on.cancel={on.close()}/>
    </form>
  </FormDialog>
}

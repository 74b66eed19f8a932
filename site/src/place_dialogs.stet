// The buttons and dialogs that change the list of places.
import calls
import editing { Draft }
import icons { Icon }
import widgets/menus
import ../../src/places
import ../../src/shown { ShownPlace }
import ./forms { Field, FormButtons, FormDialog }
import ./mark_parts { MarkItem }

pub view AddPlaceButton() {
  var is_open = false

  <button on.click={@is_open = true}><Icon name={icons.map_pin_plus}/>"Add a place"</button>
  if @is_open { <NewPlaceDialog on.close={@is_open = false}/> }
}

view NewPlaceDialog(on.close) {
  <FormDialog title="New place" on.close={on.close()}>
    <form
      on.submit={
        _ = await Server.places.add(form)
        on.close()
      }
    >
      <Field label="Name" name="name" placeholder="Studio" required autofocus autocomplete="off"/>
      <p class="muted">
        "List one place for each building. Two rooms that one fire or one burglar could reach are the same place."
      </p>
      <FormButtons submit="Add place" on.cancel={on.close()}/>
    </form>
  </FormDialog>
}

pub view PlaceMenu(place: ShownPlace) {
  live decision = calls.deciding_on(place)
  var is_renaming = false

  <menus.Menu class="ghost icon small end" aria-label="More for {place.name}">
    view label() { <Icon name={icons.ellipsis}/> }
    <menus.MenuItem on.click={@is_renaming = true}>"Rename"</menus.MenuItem>
    <MarkItem id={place.id} mark={:temporary}/>
    <menus.MenuItem on.click={await Server.places.remove(@decision.seen)}>"Remove"</menus.MenuItem>
  </menus.Menu>
  if @is_renaming {
    <RenameDialog place={place} on.close={@is_renaming = false}/>
  }
}

view RenameDialog(place: ShownPlace, on.close) {
  var draft = Draft.of(place.name)

  <FormDialog title="Rename {place.name}" on.close={on.close()}>
    <form
      edits={edit @draft}
      key={place.id}
      on.submit={
        await Server.places.rename(place.id, form)
        on.close()
      }
    >
      <Field label="Name" value={edit @draft} required autofocus autocomplete="off"/>
      <FormButtons submit="Save" on.cancel={on.close()}/>
    </form>
  </FormDialog>
}

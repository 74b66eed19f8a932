// The dialogs that list a card or a drive, and correct its label.
import editing { Draft }
import icons { Icon }
import ../../src/devices
import ../../src/records { Kind }
import ../../src/shown { ShownDevice, ShownPlace }
import ./forms { Field, FormButtons, FormDialog }

table sample_note(kind: Kind) -> Str {
  :card  => "64 GB, for the field recorder"
  :drive => "2 TB, orange case"
}

pub view AddDeviceButton(kind: Kind, places: [ShownPlace]) {
  var is_open = false

  <button on.click={@is_open = true}><Icon name={icons.plus}/>"Add a {kind.name}"</button>
  if @is_open {
    <NewDeviceDialog kind={kind} places={places} on.close={@is_open = false}/>
  }
}

view NewDeviceDialog(kind: Kind, places: [ShownPlace], on.close) {
  <FormDialog title="New {kind.name}" on.close={on.close()}>
    <form
      on.submit={
        _ = await Server.devices.add(kind, form)
        on.close()
      }
    >
      <Field
        label="Label"
        name="label"
        placeholder="What's written on it"
        required
        autofocus
        autocomplete="off"
      />
      <PlaceSelect places={places}/>
      <Field label="Note" name="note" placeholder={sample_note(kind)} autocomplete="off"/>
      <FormButtons submit="Add {kind.name}" on.cancel={on.close()}/>
    </form>
  </FormDialog>
}

pub view PlaceSelect(places: [ShownPlace], ...select) {
  <div>
    <label>
      "Kept at"
      <select name="place_id" required ...>
        <option value="">"Choose a place"</option>
        for place in places { <option value={place.id}>{place.name}</option> }
      </select>
    </label>
  </div>
}

pub view EditDeviceDialog(device: ShownDevice, on.close) {
  var draft = Draft.of(device.details)

  <FormDialog title="Edit this {device.kind.name}" on.close={on.close()}>
    <form
      edits={edit @draft}
      key={device.id}
      on.submit={
        await Server.devices.update(device.id, form)
        on.close()
      }
    >
      <Field label="Label" value={edit @draft.label} required autofocus autocomplete="off"/>
      <Field label="Note" value={edit @draft.note} placeholder={sample_note(device.kind)}/>
      <FormButtons submit="Save" on.cancel={on.close()}/>
    </form>
  </FormDialog>
}

// The dialogs that mark a card or a drive moved, found or lost.
import calls
import ../../src/devices
import ../../src/shown { ShownDevice, ShownPlace }
import ./device_dialogs { PlaceSelect }
import ./forms { FormButtons, FormDialog }

pub view MoveDialog(device: ShownDevice, places: [ShownPlace], on.close) {
  live decision = calls.deciding_on(device)

  <FormDialog title="Where is {device.details.label} now?" on.close={on.close()}>
    <form
      on.submit={
        await Server.devices.move(@decision.seen, form)
        on.close()
      }
    >
      <PlaceSelect places={places.filter(place => place.id != device.place?.id)}/>
      <FormButtons submit="Save" on.cancel={on.close()}/>
    </form>
  </FormDialog>
}

pub view LostDialog(device: ShownDevice, on.close) {
  <FormDialog title="Is {device.details.label} lost?" on.close={on.close()}>
    <form
      on.submit={
        await Server.devices.mark_lost(device.id)
        on.close()
      }
    >
      <p>"Say so if it's missing, stolen or broken. You can mark it found later."</p>
      <FormButtons submit="Yes, it's lost" on.cancel={on.close()}/>
    </form>
  </FormDialog>
}

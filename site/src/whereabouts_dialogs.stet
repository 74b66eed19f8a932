// The dialogs that mark a card or a drive moved, found or lost.
import calls
import ../../src/devices
import ../../src/records { Whereabouts }
import ../../src/risks
import ../../src/shown { ShownDevice, ShownPlace }
import ./device_dialogs { PlaceSelect }
import ./forms { FormButtons, FormDialog }
import ./parts { RiskBadge }

pub view MoveDialog(device: ShownDevice, places: [ShownPlace], suggested_id: Text = "", on.close) {
  live decision = calls.deciding_on(device)
  var chosen_id = suggested_id

  <FormDialog title="Where is {device.details.label} now?" on.close={on.close()}>
    <form
      on.submit={
        await Server.devices.move(@decision.seen, form)
        on.close()
      }
    >
      <PlaceSelect
        places={places.filter(place => place.id != device.place?.id)}
        value={suggested_id}
        on.change={@chosen_id = value}
      />
      if not @chosen_id.is_empty() {
        <Forecast id={device.id} whereabouts={:kept(@chosen_id)}/>
      }
      <FormButtons submit="Save" on.cancel={on.close()}/>
    </form>
  </FormDialog>
}

pub view LostDialog(device: ShownDevice, on.close) {
  <FormDialog title="Is {device.details.label} lost?" on.close={on.close()}>
    <form
      on.submit={
        await Server.devices.mark_lost(device.id)
        on.close()
      }
    >
      <p>"Say so if it's missing, stolen or broken. You can mark it found later."</p>
      <Forecast id={device.id} whereabouts={:lost}/>
      <FormButtons submit="Yes, it's lost" on.cancel={on.close()}/>
    </form>
  </FormDialog>
}

view Forecast(id: Text, whereabouts: Whereabouts) {
  live forecast = Server.risks.forecast(id, whereabouts)

  <div role="status">
    if @forecast is some(consequences) {
      <p class="muted">
        if consequences.is_empty() {
          "That doesn't change what's at risk."
        } else {
          "That changes {consequences.size.with_noun("interview", "interviews")} to:"
        }
      </p>
      <ul class="list">
        for change in consequences {
          <li><div>{change.title}</div><RiskBadge risk={change.risk}/></li>
        }
      </ul>
    }
  </div>
}

// The top of a card's or a drive's screen, which says where it is and lets anyone change that.
import calls
import icons { Icon }
import router
import widgets/dialog
import widgets/menus
import ../../src/devices
import ../../src/shown { ShownDevice, ShownPlace }
import ./device_dialogs { EditDeviceDialog }
import ./mark_parts { DriveMarkItems, MarkBadges }
import ./parts { signed }
import ./whereabouts_dialogs { LostDialog, MoveDialog }

type OpenDialog = moving | losing | editing

pub view DeviceHeader(device: ShownDevice, places: [ShownPlace]) {
  live decision = calls.deciding_on(device)
  var open: OpenDialog? = none

  fn remove() {
    detail = "This is for a {device.kind.name} that was listed by mistake."
    if await dialog.confirm(
      "Remove {device.details.label}?",
      detail: detail,
      accept: "Remove it",
      is_destructive: true,
    ) {
      await Server.devices.remove(@decision.seen)
      router.push(if device.kind is :card { "/" } else { "/drives" })
    }
  }

  <title>{device.details.label}</title>
  <header>
    <hgroup>
      <h1>{device.details.label}<MarkBadges id={device.id}/></h1>
      <p>
        <strong id="whereabouts">
          if device.place is some(place) { "Kept at {place.name}" } else { "Lost" }
        </strong>
        if device.place is some(place) { <MarkBadges id={place.id}/> }
        if device.place is none { " · marked by " } else { " · placed by " }
        {signed(device.placed)}
      </p>
      if not device.details.note.is_blank() { <p>{device.details.note}</p> }
    </hgroup>
    <button on.click={@open = :moving}>
      <Icon name={icons.map_pin}/>
      if device.place is none { "Mark found" } else { "Move" }
    </button>
    if device.place is not none {
      <button on.click={@open = :losing}><Icon name={icons.map_pin_off}/>"Mark lost"</button>
    }
    <menus.Menu class="ghost icon" aria-label="More for this {device.kind.name}">
      view label() { <Icon name={icons.ellipsis}/> }
      <menus.MenuItem on.click={@open = :editing}>"Edit label or note"</menus.MenuItem>
      if device.kind is :drive { <DriveMarkItems id={device.id}/> }
      <menus.MenuItem on.click={await remove()}>"Remove"</menus.MenuItem>
    </menus.Menu>
  </header>
  match @open {
    some(:moving) => <MoveDialog device={device} places={places} on.close={@open = none}/>
    some(:losing) => <LostDialog device={device} on.close={@open = none}/>
    some(:editing) => <EditDeviceDialog device={device} on.close={@open = none}/>
    none => {}
  }
}

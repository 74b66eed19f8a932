// The drives, grouped by the place where they're kept.
import icons { Icon }
import ../../src/devices
import ../../src/places
import ../../src/shown { ShownDevice }
import ./device_dialogs { AddDeviceButton }
import ./layout { Shell }
import ./place_dialogs { AddPlaceButton, PlaceMenu }

view DrivesScreen() at "/drives" in Shell {
  live all_places = await Server.places.list()
  live drives = await Server.devices.list(:drive)
  live lost = @drives.filter(drive => drive.place is none)

  <title>"Drives and places"</title>
  <header>
    <hgroup>
      <h1>"Drives and places"</h1>
      <p>"Two copies only count as two while their drives are kept apart."</p>
    </hgroup>
    <AddPlaceButton/>
    if not @all_places.is_empty() { <AddDeviceButton kind={:drive} places={@all_places}/> }
  </header>
  if @all_places.is_empty() {
    <p class="empty">
      "Begin with the places where you keep things, such as the studio and your home."
    </p>
  }
  <div class="tiles">
    for place in @all_places {
      <article class="card stack place">
        <header class="row">
          <Icon name={icons.map_pin}/>
          <h2>{place.name}</h2>
          <PlaceMenu place={place}/>
        </header>
        <DriveList drives={@drives.filter(drive => drive.place?.id == place.id)}/>
      </article>
    }
    if not @lost.is_empty() {
      <article class="card stack place lost">
        <header class="row"><Icon name={icons.map_pin_off}/><h2>"Lost"</h2></header>
        <DriveList drives={@lost}/>
      </article>
    }
  </div>
}

view DriveList(drives: [ShownDevice]) {
  if drives.is_empty() { <p class="muted">"No drives are kept here."</p> }
  <ul class="list">
    for drive in drives {
      <li>
        <Icon name={icons.hard_drive}/>
        <div><a href="/drives/{drive.id}">{drive.details.label}</a></div>
      </li>
    }
  </ul>
}

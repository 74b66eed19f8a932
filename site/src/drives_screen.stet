// The drives, grouped by the place where they're kept.
import icons { Icon }
import widgets/menus
import ../../src/devices
import ../../src/drives { DriveSummary }
import ../../src/places
import ../../src/risks { Exposure }
import ../../src/shown { ShownDevice }
import ./device_dialogs { AddDeviceButton }
import ./layout { Shell }
import ./mark_parts { DriveMarkItems, MarkBadges }
import ./place_dialogs { AddPlaceButton, PlaceMenu }

view DrivesScreen() at "/drives" in Shell {
  live all_places = await Server.places.list()
  live all_drives = await Server.drives.list()
  live all_cards = await Server.devices.list(:card)
  live exposures = await Server.risks.in_one_place()
  live lost = @all_drives.filter(drive => drive.device.place is none)

  <title>"Drives and places"</title>
  <header>
    <hgroup>
      <h1>"Drives and places"</h1>
      <p>"Two copies only count as two while their drives are kept apart."</p>
    </hgroup>
    <AddPlaceButton/>
    if not @all_places.is_empty() { <AddDeviceButton kind={:drive} places={@all_places}/> }
  </header>
  if @all_places.is_empty() {
    <p class="empty">
      "Begin with the places where you keep things, such as the studio and your home."
    </p>
  }
  <div class="tiles">
    for place in @all_places {
      <article class="card stack place">
        <header class="row">
          <Icon name={icons.map_pin}/>
          <h2>{place.name}</h2>
          <MarkBadges id={place.id}/>
          <PlaceMenu place={place}/>
        </header>
        <DriveList listed={@all_drives.filter(drive => drive.device.place?.id == place.id)}/>
        <CardList listed={@all_cards.filter(card => card.place?.id == place.id)}/>
        <FireWarning exposures={@exposures.filter(it => it.place_id == place.id)}/>
      </article>
    }
    if not @lost.is_empty() {
      <article class="card stack place lost">
        <header class="row"><Icon name={icons.map_pin_off}/><h2>"Lost"</h2></header>
        <DriveList listed={@lost}/>
      </article>
    }
  </div>
}

view DriveList(listed: [DriveSummary]) {
  if listed.is_empty() { <p class="muted">"No drives are kept here."</p> }
  <ul class="list">
    for drive in listed key drive.device.id {
      <li>
        <Icon name={icons.hard_drive}/>
        <div>
          <a class="what" href="/drives/{drive.device.id}">{drive.device.details.label}</a>
          <MarkBadges id={drive.device.id}/>
          <small>{describe_copies(drive)}</small>
        </div>
        <menus.Menu class="ghost icon small" aria-label="More for {drive.device.details.label}">
          view label() { <Icon name={icons.ellipsis}/> }
          <DriveMarkItems id={drive.device.id}/>
        </menus.Menu>
      </li>
    }
  </ul>
}

view CardList(listed: [ShownDevice]) {
  if listed.is_empty() { return }
  <div class="row">
    for card in listed {
      <a class="button small" href="/cards/{card.id}">
        <Icon name={icons.card_sim}/>{card.details.label}
      </a>
    }
  </div>
}

const titles_to_name = 3

view FireWarning(exposures: [Exposure]) {
  if exposures.is_empty() {
    <p class="status success fire">"Nothing is kept only here."</p>
  } else {
    <p class="alert danger fire">
      <span>
        "A fire here would destroy all that you have of "
        {exposures[..min(exposures.size, titles_to_name)].map(it => "“{it.title}”").join(", ")}
        if exposures.size > titles_to_name { " and {exposures.size - titles_to_name} more" }
        "."
      </span>
    </p>
  }
}

fn describe_copies(drive: DriveSummary) -> Text {
  counts = [(drive.checked, "checked"), (drive.unheard, "not heard"), (drive.faulty, "faulty")]
  phrases = counts.filter(it => it.0 > 0).map(((count, words)) => "{count} {words}")
  if phrases.is_empty() { "No copies yet" } else { phrases.join(", ") }
}

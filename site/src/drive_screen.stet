// One drive, with the copies that are on it.
import ../../src/drives
import ../../src/places
import ./device_header { DeviceHeader }
import ./layout { Shell }

view DriveScreen(id: Text) at "/drives/{id}" in Shell {
  live drive = await Server.drives.one(id)
  live all_places = await Server.places.list()

  <DeviceHeader device={@drive.device} places={@all_places}/>
}

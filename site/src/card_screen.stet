// One card, with the interviews that are on it.
import ../../src/cards
import ../../src/places
import ./device_header { DeviceHeader }
import ./layout { Shell }

view CardScreen(id: Text) at "/cards/{id}" in Shell {
  live card = await Server.cards.one(id)
  live all_places = await Server.places.list()

  <DeviceHeader device={@card.device} places={@all_places}/>
}

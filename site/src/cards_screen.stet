// The first screen, which says which cards can be reused.
import ../../src/devices
import ../../src/places
import ./device_dialogs { AddDeviceButton }
import ./layout { Shell }

view CardsScreen() at "/" in Shell {
  live all_places = await Server.places.list()
  live all_cards = await Server.devices.list(:card)

  <title>"Cards"</title>
  <header>
    <h1>"Cards"</h1>
    if not @all_places.is_empty() { <AddDeviceButton kind={:card} places={@all_places}/> }
  </header>
  <div class="tiles">
    for card in @all_cards {
      <article class="card"><h3>{card.details.label}</h3></article>
    }
  </div>
}

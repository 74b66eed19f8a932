// Each place, with what's kept there.
import icons { Icon }
import ../../src/places
import ./layout { Shell }
import ./place_dialogs { NewPlaceDialog }

view PlacesScreen() at "/" in Shell {
  live all_places = await Server.places.list()
  var is_adding_place = false

  <title>"Places"</title>
  <header>
    <h1>"Places"</h1>
    <button on.click={@is_adding_place = true}>
      <Icon name={icons.map_pin_plus}/>"Add a place"
    </button>
  </header>
  for place in @all_places {
    <article class="card place"><h2>{place.name}</h2></article>
  }
  if @is_adding_place { <NewPlaceDialog on.close={@is_adding_place = false}/> }
}

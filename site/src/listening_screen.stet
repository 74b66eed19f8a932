// The copies that are waiting for someone to listen to them.
import icons { Icon }
import ../../src/drives
import ./copy_row { CopiesOnDrive }
import ./layout { Shell }
import ./parts { whereabouts }

view ListeningScreen() at "/listening" in Shell {
  live lists = await Server.drives.to_listen_to()

  <title>"To listen to"</title>
  <hgroup>
    <h1>"To listen to"</h1>
    <p>
      "Play each copy from its drive, and not from the card. Make sure that it reaches the end."
    </p>
  </hgroup>
  if @lists.is_empty() {
    <p class="empty"><Icon name={icons.headphones}/>"No copies are waiting to be heard."</p>
  }
  for list in @lists key list.drive.id {
    <section>
      <h2>
        <a href="/drives/{list.drive.id}">{list.drive.details.label}</a>
        " ({whereabouts(list.drive)})"
      </h2>
      <CopiesOnDrive listed={list.copies}/>
    </section>
  }
}

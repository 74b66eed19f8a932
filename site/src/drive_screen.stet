// One drive, with the copies that are on it.
import icons { Icon }
import ../../src/drives { Drive }
import ../../src/places
import ./copy_row { CopiesOnDrive }
import ./device_header { DeviceHeader }
import ./good_check { record_copies }
import ./history_screen { HistorySection }
import ./layout { Shell }
import ./parts { CarryHint, Original }

view DriveScreen(id: Text) at "/drives/{id}" in Shell {
  live drive = await Server.drives.one(id)
  live all_places = await Server.places.list()

  <DeviceHeader device={@drive.device} places={@all_places}/>
  if @drive.device.place is none {
    <div class="banner is-lost">
      <Icon name={icons.map_pin_off}/>
      <p>
        <strong>"This drive is lost"</strong>
        <span>"None of its copies count until it's found."</span>
      </p>
    </div>
  }
  if not @drive.wanted.is_empty() { <Wanted drive={@drive}/> }
  <section>
    <h2>"On this drive"</h2>
    if @drive.copies.is_empty() {
      <p class="empty">"No copies have been recorded on this drive."</p>
    }
    <CopiesOnDrive listed={@drive.copies}/>
  </section>
  <HistorySection subject_id={id}/>
}

view Wanted(drive: Drive) {
  <section id="wanted">
    <hgroup>
      <h2>"Worth copying here"</h2><p>"Each of these lacks a copy that this drive could hold."</p>
    </hgroup>
    <ul class="list">
      for interview in drive.wanted {
        <li>
          <div>
            <a class="what" href="/interviews/{interview.id}">{interview.details.title}</a>
            <small><Original interview={interview}/></small>
            if interview.copies.any(it => it.drive.id == drive.device.id and it.sound is :faulty) {
              <small>"Its copy here is faulty."</small>
            }
            <CarryHint interview_id={interview.id}/>
          </div>
          <button
            class="small"
            aria-label="I've copied {interview.details.title} here"
            on.click={await record_copies(drive.device.id, [interview.id], interview.copies)}
          >
            <Icon name={icons.copy_plus}/>
            "I've copied it here"
          </button>
        </li>
      }
    </ul>
  </section>
}

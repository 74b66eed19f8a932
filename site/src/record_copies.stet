// Recording that one or more interviews have been copied to a drive.
import icons { Icon }
import ../../src/copies
import ../../src/devices
import ../../src/shown { ShownInterview }
import ./forms { FormButtons, FormDialog }

pub view RecordCopiesButton(label: Str, interviews: [ShownInterview], ...button) {
  var is_open = false

  <button on.click={@is_open = true} ...><Icon name={icons.copy_plus}/>{label}</button>
  if @is_open {
    <RecordCopiesDialog interviews={interviews} on.close={@is_open = false}/>
  }
}

view RecordCopiesDialog(interviews: [ShownInterview], on.close) {
  live drives = Server.devices.list(:drive)
  var drive_id = ""

  // An interview that someone notes while this is open mustn't appear with its box ticked.
  var offered_ids = interviews.map(it => it.id)

  <FormDialog title="Record copying" on.close={on.close()}>
    <form
      on.submit={
        // allow(unchecked-edit): this only adds copies, and is refused if one is there already.
        await Server.copies.record(@drive_id, form)
        on.close()
      }
    >
      <div>
        <label>
          "Copied to"
          <select value={edit @drive_id} required>
            <option value="">"Choose a drive"</option>
            for drive in @drives else [] {
              place = drive.place else continue
              <option value={drive.id}>"{drive.details.label} ({place.name})"</option>
            }
          </select>
        </label>
      </div>
      if @drives?.is_empty() == true {
        <p>"No drives are listed yet. " <a href="/drives">"Add one first."</a></p>
      }
      for interview in interviews if @offered_ids.has(interview.id) {
        <InterviewBox interview={interview} drive_id={@drive_id}/>
      }
      <p class="muted">"A copy only counts once someone has listened to it."</p>
      <FormButtons submit="Record" on.cancel={on.close()}/>
    </form>
  </FormDialog>
}

view InterviewBox(interview: ShownInterview, drive_id: Str) {
  if interview.copies.any(it => it.drive.id == drive_id and it.sound != :faulty) {
    <p class="muted">"{interview.details.title} is already on that drive."</p>
  } else {
    <label>
      <input type="checkbox" name="interview_ids" value={interview.id} checked/>
      {interview.details.title}
    </label>
  }
}

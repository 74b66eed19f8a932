// Recording that one or more interviews have been copied to a drive.
import ../../src/devices
import ../../src/shown { ShownCopy, ShownInterview }
import ./forms { FormButtons, FormDialog }
import ./good_check { record_copies }
import ./parts { RiskBadge }

data Offer { interview: ShownInterview, is_ticked: Bool }

// The register knows of nothing to copy it from, and it wasn't picked by itself.
fn is_doubtful(interview: ShownInterview, offered: Int) -> Bool {
  offered > 1 and interview.risk is :no_copy_left | :written_off
}

pub view RecordCopiesDialog(interviews: [ShownInterview], suggested_id: Text = "", on.close) {
  live drives = Server.devices.list(:drive)
  var drive_id = suggested_id

  // These are as they were when this opened, so that nobody else's change can tick a box.
  var offers = interviews.map(interview => Offer {
    interview,
    is_ticked: not is_doubtful(interview, interviews.size),
  })

  live copied = @offers
    .filter(it => it.is_ticked and not is_on(it.interview, @drive_id))
    .map(it => it.interview)

  <FormDialog title="Record copying" on.close={on.close()}>
    <form
      on.submit={
        await record_copies(
          @drive_id,
          @copied.map(it => it.id),
          @copied.filter_map(it => faulty_copy(it, @drive_id)),
        )
        on.close()
      }
    >
      <div>
        <label>
          "Copied to"
          <select value={edit @drive_id} required>
            <option value="">"Choose a drive"</option>
            for drive in @drives else [] {
              place = drive.place else continue
              <option value={drive.id}>"{drive.details.label} ({place.name})"</option>
            }
          </select>
        </label>
      </div>
      if @drives?.is_empty() == true {
        <p>"No drives are listed yet. " <a href="/drives">"Add one first."</a></p>
      }
      for i, offer in @offers key offer.interview.id {
        interview = offer.interview
        if is_on(interview, @drive_id) {
          <p class="muted">"{interview.details.title} is already on that drive."</p>
        } else {
          <label>
            <input type="checkbox" checked={edit @offers[i].is_ticked}/>
            <span>
              {interview.details.title}
              if is_doubtful(interview, @offers.size) { " " <RiskBadge risk={interview.risk}/> }
            </span>
          </label>
          if faulty_copy(interview, @drive_id) is not none {
            <p class="muted">
              "This replaces the faulty copy of {interview.details.title} on that drive."
            </p>
          }
        }
      }
      <p class="muted">"A copy only counts once someone has listened to it."</p>
      <FormButtons submit="Record" on.cancel={on.close()}/>
    </form>
  </FormDialog>
}

fn is_on(interview: ShownInterview, drive_id: Str) -> Bool {
  interview.copies.any(it => it.drive.id == drive_id and it.sound != :faulty)
}

fn faulty_copy(interview: ShownInterview, drive_id: Str) -> ShownCopy? {
  interview.copies.first_where(it => it.drive.id == drive_id and it.sound is :faulty)
}

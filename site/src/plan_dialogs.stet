// The dialogs that the plan opens, filled in.
import ../../src/devices
import ../../src/places
import ../../src/plan { PlannedCarry }
import ../../src/shown { ShownInterview }
import ./record_copies { RecordCopiesDialog }
import ./whereabouts_dialogs { MoveDialog }

// The job is as it was when the dialog opened.
pub type OpenDialog = moving(PlannedCarry) | copying(List<ShownInterview>, drive_id: Text)

// The screen draws this once. A job's row can't, since any change may take it out of the plan.
pub view PlanDialog(edit open: OpenDialog?) {
  // These are asked for before a dialog opens, so that its choice is there from the start.
  live drives = Server.devices.list(:drive)
  live all_places = Server.places.list()

  match @open {
    // As on the drive's own screen, the form is told if a colleague moves or loses it meanwhile.
    some(:moving(carry)) => <MoveDialog
      device={@drives?.first_where(it => it.id == carry.drive.id) else carry.drive}
      places={@all_places else [carry.to]}
      suggested_id={carry.to.id}
      on.close={@open = none}
    />
    some(:copying(listed, drive_id)) => <RecordCopiesDialog
      interviews={listed}
      suggested_id={drive_id}
      on.close={@open = none}
    />
    none => {}
  }
}

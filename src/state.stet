// What the server saves, and the rules that it follows. Rows are held in memory, and each change is
// synced to a log on disk before the reply is sent.
part access

import calls
import server/backend { User }
import server/members
import server/saved_state
import server/store
import ./records { Device, DeviceIndexes, Kind, Place, PlaceIndexes, UserName }
import ./roles { Role }

pub type State {
  // By user id. Show these to others, and not email addresses.
  pub names: store.Table<Text, UserName> = store.Table(),
  pub places: store.Table<Text, Place, store.InMemory, PlaceIndexes> = store.Table(),
  pub devices: store.Table<Text, Device, store.InMemory, DeviceIndexes> = store.Table(),
}

pub State is store.Tables

pub const database = saved_state.Database<State>.new()

// Users sign in with an email address that they've shown is theirs. Their session is in a cookie.
pub const store_options: saved_state.Options = saved_state.Options {
  members: members.Options {
    token_transport: :cookie,
    names: :confirmed_emails,
    // So that a producer who leaves can be removed by another.
    top_role: Role.producer.rank(),
  },
}

pub State is saved_state.Stored {
  keeps_members = true
  keeps_jobs = true
  staff_role = Role.producer.rank()  // The lowest rank for an export that takes `Staff`.

  // This runs after every change, whichever mutation, job or sign-up made it. If a rule is broken,
  // nothing is saved. Each `proved require` shows that no mutation can break that rule.
  fn rules(before: State, after: State, edit tx: saved_state.Tx) {
    // A new table won't compile until it's listed here. Give it a rule, or write `name: _`.
    State { names, places: _, devices } = after

    only_own_name = names.all_changes(before.names, (member_id, _, _) => member_id == tx.user_id)
    tx.guard_rule(
      "only a producer can set someone else's name",
      only_own_name or tx.role >= Role.producer.rank(),
    )

    same_kinds = devices.all_changes(before.devices, (_, old_device, new_device) => {
      old_device is none or new_device is none or old_device?.kind == new_device?.kind
    })

    kept_kinds = tx.keeps_rule("a card stays a card, and a drive a drive", same_kinds)
    proved require kept_kinds
  }

  // These are about how rows agree with each other. A release also tests them on its stored rows.
  fn invariants(before: State, after: State, edit checks: saved_state.Checks) {
    kept_places =
      checks.keeps_rule("things are only kept in listed places", places_exist(before, after))
    proved require kept_places
  }
}

fn places_exist(before: State, after: State) -> Bool {
  State { places, devices, .. } = after
  is_listed = devices.all_new_values(
    before.devices,
    device => device.whereabouts,
    whereabouts => {
      if whereabouts is :kept(place_id) { places.has(place_id) } else { true }
    },
  )

  is_listed and places.all_changes(before.places, (id, _, _) => {
    places.has(id) or devices.count_by(it => it.place, id) == 0
  })
}

// The rules about saved data. They run after every change, whichever mutation or job made it, and
// if one is broken, nothing is saved.
part of state

pub State is saved_state.Stored {
  keeps_members = true
  keeps_jobs = true
  staff_role = Role.secretary.rank()  // The lowest rank for an export that takes `Staff`.

  // These say who may change what.
  fn rules(before: State, after: State, edit tx: saved_state.Tx) {
    State { names, cars, timetables } = after
    is_secretary = tx.role >= Role.secretary.rank()

    only_own_name = names.all_changes(before.names, (id, _, _) => id == tx.user_id)
    tx.guard_rule("only the secretary can set someone else's name", only_own_name or is_secretary)

    only_own_details = cars.all_changes(before.cars, (id, old_car, new_car) => {
      id == tx.user_id or old_car?.details == new_car?.details
    })

    tx.guard_rule("only its owner can describe a car", only_own_details)

    approves_none = cars.all_changes(before.cars, (_, old_car, new_car) => {
      new_car?.standing != :approved or old_car?.standing == :approved
    })

    tx.guard_rule("only the secretary approves a car", approves_none or is_secretary)

    only_own_timetable = timetables.all_changes(before.timetables, (id, _, row) => {
      id == tx.user_id and (row?.owner else id) == id
    })

    tx.guard_rule("only I can change my timetable", only_own_timetable)
  }
}

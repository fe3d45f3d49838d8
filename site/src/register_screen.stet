// The secretary's register: the cars that are waiting to be approved, those that have changed,
// and then all of them.
import calls
import extra/data_table { DataTable }
import widgets/dialog
import ../../share/car { PlateAndFlat }
import ../../src/register { Entry }
import ./car_parts { NumberPlate, StandingBadge }
import ./office { Office }

view RegisterScreen() at "/office/cars" in Office {
  live entries = await Server.register.list()
  live applications = @entries.filter(entry => entry.standing is :waiting)

  <title>"Cars"</title>
  <h2>"Waiting for approval"</h2>
  if @applications.is_empty() {
    <p class="muted">"Nobody is waiting. A resident's car appears here when they register it."</p>
  }
  <ul class="list applications">
    for entry in @applications { <Application entry={entry}/> }
  </ul>
  <h2>"Changed cars"</h2>
  if @entries.all(entry => entry.changed_from is none) {
    <p class="muted">
      "None has changed. An approved car appears here if it gets a new plate or flat."
    </p>
  }
  <ul class="list changes">
    for entry in @entries {
      if entry.changed_from is some(approved) { <ChangedCar entry={entry} approved={approved}/> }
    }
  </ul>
  <h2>"All cars"</h2>
  <RegisterTable entries={@entries}/>
}

view Application(entry: Entry) {
  <li>
    <div>
      "{entry.name}, {entry.car.flat}"
      <small>"{entry.car.color.label} {entry.car.model} · {entry.car.phone}"</small>
    </div>
    <NumberPlate plate={entry.car.plate}/>
    <Decisions entry={entry}/>
  </li>
}

view ChangedCar(entry: Entry, approved: PlateAndFlat) {
  <li>
    <div>
      {entry.name}
      <small>"{entry.car.color.label} {entry.car.model} · {entry.car.phone}"</small>
    </div>
    <dl class="comparison">
      <ComparedDetails label="Was" details={approved}/>
      <ComparedDetails label="Now" details={entry.car.plate_and_flat()}/>
    </dl>
    <Decisions entry={entry}/>
  </li>
}

view ComparedDetails(label: Str, details: PlateAndFlat) {
  <div>
    <dt class="muted">{label}</dt>
    <dd><NumberPlate plate={details.plate}/></dd>
    <dd>{details.flat}</dd>
  </div>
}

view RegisterTable(entries: List<Entry>) {
  live columns = [
    data_table.column("name", "Resident"),
    data_table.column("car.flat", "Flat"),
    data_table.column("car.model", "Car"),
    data_table.column("car.plate", "Plate"),
    data_table.column("car.phone", "Phone"),
    data_table.column("standing", "Status", filter: true),
    data_table.actions_column("Actions", width: 110),
  ]
  live table = data_table.table(entries, entry => entry.id, @columns, default_sort: "car.flat")

  <DataTable table={@table} label="All cars" empty="No car has been registered yet.">
    view cell(entry, field) {
      match field {
        "car.plate" => <NumberPlate plate={entry.car.plate}/>
        "standing" => <StandingBadge standing={entry.standing}/>
        "actions" => if entry.standing is not :waiting and entry.changed_from is none {
          <Decisions entry={entry}/>
        }
        else => "{@table.cell_text(entry, field)}"
      }
    }
  </DataTable>
}

view Decisions(entry: Entry) {
  live decision = calls.deciding_on(entry)
  live verb = if entry.standing is :waiting { "Turn down" } else { "Remove" }

  <div class="row buttons">
    if entry.standing is not :approved {
      <button
        class="small"
        aria-label="Approve {entry.name}'s car"
        on.click={await Server.register.approve(@decision.seen)}
      >
        "Approve"
      </button>
    }
    if entry.changed_from is not none {
      <button
        class="small"
        aria-label="Confirm {entry.name}'s car"
        on.click={await Server.register.confirm(@decision.seen)}
      >
        "Confirm"
      </button>
    }
    if entry.standing is not :removed {
      <button
        class="ghost small"
        aria-label="{@verb} {entry.name}'s car"
        on.click={if await confirm_removal(entry) { await Server.register.remove(@decision.seen) }}
      >
        {@verb}
      </button>
    }
  </div>
}

fn confirm_removal(entry: Entry) -> Bool {
  await dialog.confirm(
    "Take {entry.name}'s car off the register?",
    detail: "It won't be matched, and it loses any partner and bay that it has.",
    accept: "Take it off",
    is_destructive: true,
  )
}

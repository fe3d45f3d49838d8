// The secretary's register: the cars that are waiting to be approved, and then all of them.
import calls
import extra/data_table { DataTable }
import widgets/dialog
import ../../src/register { Entry }
import ./car_parts { NumberPlate, StandingBadge }
import ./office { Office }

view RegisterScreen() at "/office/cars" in Office {
  live entries = await Server.register.list()
  live applications = @entries.filter(entry => entry.standing is :waiting)

  <title>"Cars"</title>
  <h2>"Waiting for approval"</h2>
  if @applications.is_empty() {
    <p class="muted">"Nobody is waiting. A resident's car appears here when they register it."</p>
  }
  <ul class="list applications">
    for entry in @applications { <Application entry={entry}/> }
  </ul>
  <h2>"All cars"</h2>
  <RegisterTable entries={@entries}/>
}

view Application(entry: Entry) {
  <li>
    <div>
      "{entry.name}, {entry.car.flat}"
      <small>"{entry.car.color.label} {entry.car.model} · {entry.car.phone}"</small>
    </div>
    <NumberPlate plate={entry.car.plate}/>
    <Decisions entry={entry}/>
  </li>
}

view RegisterTable(entries: List<Entry>) {
  live columns = [
    data_table.column("name", "Resident"),
    data_table.column("car.flat", "Flat"),
    data_table.column("car.model", "Car"),
    data_table.column("car.plate", "Plate"),
    data_table.column("car.phone", "Phone"),
    data_table.column("standing", "Status", filter: true),
    data_table.actions_column("Actions", width: 110),
  ]
  live table = data_table.table(entries, entry => entry.id, @columns, default_sort: "car.flat")

  <DataTable table={@table} label="All cars" empty="No car has been registered yet.">
    view cell(entry, field) {
      match field {
        "car.plate" => <NumberPlate plate={entry.car.plate}/>
        "standing" => <StandingBadge standing={entry.standing}/>
        "actions" => if entry.standing is not :waiting { <Decisions entry={entry}/> }
        else => "{@table.cell_text(entry, field)}"
      }
    }
  </DataTable>
}

view Decisions(entry: Entry) {
  live decision = calls.deciding_on(entry)
  live verb = if entry.standing is :waiting { "Turn down" } else { "Remove" }

  <div class="row buttons">
    if entry.standing is not :approved {
      <button
        class="small"
        aria-label="Approve {entry.name}'s car"
        on.click={await Server.register.approve(@decision.seen)}
      >
        "Approve"
      </button>
    }
    if entry.standing is not :removed {
      <button
        class="ghost small"
        aria-label="{@verb} {entry.name}'s car"
        on.click={if await confirm_removal(entry) { await Server.register.remove(@decision.seen) }}
      >
        {@verb}
      </button>
    }
  </div>
}

fn confirm_removal(entry: Entry) -> Bool {
  await dialog.confirm(
    "Take {entry.name}'s car off the register?",
    detail: "It won't be matched, and it loses any partner and bay that it has.",
    accept: "Take it off",
    is_destructive: true,
  )
}

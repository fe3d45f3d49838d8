// The secretary's plan of the bays, and the pairs who are waiting for one.
import calls
import widgets/dialog
import widgets/relative_time { RelativeTime }
import ../../src/bays { ListedBay, ListedPair }
import ../../src/matches { Neighbor }
import ../../src/register
import ./bay_drawing { BayDrawing, Occupant }
import ./layout { Field }
import ./office { Office }

view BaysScreen() at "/office" in Office {
  live overview = await Server.bays.overview()
  live cars = await Server.register.list()
  live free_bays = @overview.bays.filter(bay => bay.pair is none)

  <title>"Bays"</title>
  <dl class="stats">
    <div>
      <dt>"Bays in use"</dt>
      <dd>"{@overview.bays.size - @free_bays.size} of {@overview.bays.size}"</dd>
    </div>
    <div><dt>"Pairs waiting"</dt><dd>"{@overview.queue.size}"</dd></div>
    <div>
      <dt><a href="/office/cars">"Cars to approve"</a></dt>
      <dd>"{@cars.count(car => car.standing is :waiting)}"</dd>
    </div>
  </dl>

  <h2>"Waiting for a bay"</h2>
  if @overview.queue.is_empty() {
    <p class="muted">
      "Nobody is waiting. Two neighbors appear here once they've agreed to share."
    </p>
  }
  <ol class="list queue">
    for pair in @overview.queue { <WaitingPair pair={pair} free_bays={@free_bays}/> }
  </ol>

  <h2>"The bays"</h2>
  <ul class="cards">
    for bay in @overview.bays { <BayTile bay={bay}/> }
    <li class="card"><NewBayForm/></li>
  </ul>
}

view WaitingPair(pair: ListedPair, free_bays: List<ListedBay>) {
  live names = "{pair.inner.name} and {pair.outer.name}"

  <li>
    <div>
      <span class="names">{@names}</span>
      <small>
        "{pair.inner.flat} and {pair.outer.flat} · agreed "
        <RelativeTime at={pair.agreed_at} is_past={true}/>
      </small>
    </div>
    if free_bays.is_empty() {
      <span class="badge warning">"No bay is free"</span>
    } else {
      <form class="row" on.submit={await Server.bays.give(pair.id, form)}>
        <select name="bay_id" aria-label="Bay for {@names}">
          for bay in free_bays { <option value={bay.id}>{bay.name}</option> }
        </select>
        <button class="primary" aria-label="Give it to {@names}">"Give it"</button>
      </form>
    }
  </li>
}

view BayTile(bay: ListedBay) {
  live decision = calls.deciding_on(bay)

  <li class="card bay-tile">
    <div class="tile-heading">
      <div><h3>"Bay {bay.name}"</h3><p class="muted">{bay.location}</p></div>
      if bay.pair is none {
        <button
          class="ghost small"
          aria-label="Delete bay {bay.name}"
          on.click={await Server.bays.delete(bay.id)}
        >
          "Delete"
        </button>
      } else {
        <button
          class="ghost small"
          aria-label="Take back bay {bay.name}"
          on.click={if await confirm_taking(bay) { await Server.bays.take_back(@decision.seen) }}
        >
          "Take back"
        </button>
      }
    </div>
    <BayDrawing
      inner={bay.pair.map(pair => occupant(pair.inner))}
      outer={bay.pair.map(pair => occupant(pair.outer))}
    />
  </li>
}

fn occupant(neighbor: Neighbor) -> Occupant {
  Occupant { name: neighbor.name, detail: neighbor.flat, color: neighbor.color }
}

fn confirm_taking(bay: ListedBay) -> Bool {
  await dialog.confirm(
    "Take back bay {bay.name}?",
    detail: "The two stay partners, and go back in the queue, from where you can give them another bay.",
    accept: "Take it back",
    is_destructive: true,
  )
}

view NewBayForm() {
  <form
    on.submit={
      await Server.bays.add(form)
      form.reset()
    }
  >
    <Field label="Bay number" name="name" placeholder="A7" autocomplete="off" required/>
    <Field label="Where it is" name="location" placeholder="Behind Block A" autocomplete="off"/>
    <button>"Add the bay"</button>
  </form>
}

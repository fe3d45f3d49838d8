// Where a resident registers their car, and keeps its details up to date.
import editing { Draft }
import router
import widgets/dialog
import widgets/toasts
import ../../share/car { CarDetails, Color }
import ../../src/cars
import ./car_parts { CarDrawing, NumberPlate, StandingBadge }
import ./layout { Field, Shell }

view CarScreen() at "/car" in Shell {
  live mine = await Server.cars.mine()

  <title>"My car"</title>
  <header>
    <hgroup>
      <h1>"My car"</h1>
      <p>
        "Neighbors see your flat and your car's model and color. Only your partner and the secretary see its plate and your phone number."
      </p>
    </hgroup>
  </header>
  if @mine is some(car) {
    if car.standing is :removed {
      <p class="alert warning">
        "The secretary has taken this car off the register. If that's a mistake, check the details and apply again."
      </p>
    }
    <div class="halves"><CarEditor car={car}/><Portrait car={car}/></div>
    <Withdrawal/>
  } else {
    <NewCarForm/>
  }
}

view NewCarForm() {
  var draft = Draft<CarDetails>.blank()

  <form
    class="card short-form"
    edits={edit @draft}
    key="new"
    on.submit={
      await Server.cars.register(form)
      router.push("/")
    }
  >
    <CarFields car={edit @draft}/>
    <footer><button class="primary">"Register my car"</button></footer>
  </form>
}

view CarEditor(car: cars.MyCar) {
  var draft = Draft.of(car.details)

  <form
    class="card short-form"
    edits={edit @draft}
    key="mine"
    on.submit={
      await Server.cars.update(form)
      toasts.show("Your car's details are saved.", kind: :success)
    }
  >
    <CarFields car={edit @draft}/>
    <footer>
      <button class="primary">
        if car.standing is :removed { "Apply again" } else { "Save" }
      </button>
    </footer>
  </form>
}

view Portrait(car: cars.MyCar) {
  <div class="card portrait">
    <CarDrawing color={car.details.color}/>
    <NumberPlate plate={car.details.plate}/>
    <StandingBadge standing={car.standing}/>
  </div>
}

view Withdrawal() {
  <section>
    <h2>"Sold your car, or moving out?"</h2>
    <div>
      <button on.click={if await confirm_withdrawal() { await Server.cars.withdraw() }}>
        "Withdraw my car"
      </button>
    </div>
  </section>
}

fn confirm_withdrawal() -> Bool {
  await dialog.confirm(
    "Withdraw your car?",
    detail: "Its details and your timetable will be deleted, and you'll lose any partner and bay.",
    accept: "Withdraw it",
    is_destructive: true,
  )
}

view CarFields(edit car: Draft<CarDetails>) {
  <div class="field-pairs">
    <Field label="Flat" value={edit @car.flat} placeholder="B-204" required/>
    <Field label="Phone" type="tel" autocomplete="tel" value={edit @car.phone} required/>
    <Field label="Model" value={edit @car.model} placeholder="Maruti Swift" required/>
    <label>
      "Color"
      <select value={edit @car.color}>
        for color in Color.all { <option value={color.name}>{color.label}</option> }
      </select>
    </label>
    <Field
      label="Number plate"
      value={edit @car.plate}
      placeholder="DL 3C AB 1234"
      autocapitalize="characters"
      required
    />
  </div>
}

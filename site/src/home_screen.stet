// The first screen, which has a resident's bay, or else the steps to getting one.
import ../../src/partnership
import ../../src/timetables
import ./layout { Shell }
import ./our_bay { OurBay }

view HomeScreen() at "/" in Shell {
  live partnership = await Server.partnership.mine()
  live week = await Server.timetables.mine()

  <title>"My bay"</title>
  if @partnership is some(ours) {
    <OurBay ours={ours} timetable={@week.timetable}/>
  } else {
    <h1>"Find a calm partner for a double-length bay"</h1>
    <p><a href="/car">"Register your car"</a></p>
  }
}

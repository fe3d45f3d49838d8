// The first screen, which has a resident's bay, or else the steps to getting one.
import ../../src/cars
import ../../src/news
import ../../src/partnership
import ../../src/timetables
import ./getting_started { GettingStarted }
import ./layout { Shell }
import ./news_list { NewsList }
import ./our_bay { OurBay }

view HomeScreen() at "/" in Shell {
  live partnership = await Server.partnership.mine()
  live headlines = await Server.news.mine()
  live car = await Server.cars.mine()
  live week = await Server.timetables.mine()

  <title>"My bay"</title>
  if @partnership is some(ours) {
    <OurBay ours={ours} timetable={@week.timetable}/>
  } else {
    <GettingStarted standing={@car?.standing} has_timetable={@week.is_entered}/>
  }
  <NewsList headlines={@headlines}/>
}

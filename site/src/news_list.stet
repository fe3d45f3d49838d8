// What others have done lately that affects this resident.
import widgets/relative_time { RelativeTime }
import ../../src/news { Headline }

pub view NewsList(headlines: List<Headline>) {
  if not headlines.is_empty() {
    <section>
      <h2>"Latest news"</h2>
      <ul class="list news">
        for headline in headlines {
          <li>
            <div><span>{headline.text}</span></div>
            <RelativeTime class="muted" at={headline.at} is_past={true}/>
          </li>
        }
      </ul>
    </section>
  }
}

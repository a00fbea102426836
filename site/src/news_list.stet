// The last few things that were done to the loads that this person can see.
import locale
import ../../src/history

pub view NewsList() {
  live latest = Server.history.latest()

  if @latest is some(items) and not items.is_empty() {
    <h2>"Latest"</h2>
    <ul class="news">
      for index, news in items key index {
        <li>
          <span class="typed">{news.text}</span>
          <small class="muted">{locale.date_time(news.at)}</small>
        </li>
      }
    </ul>
  }
}

import locale
import ../../src/history { Event }

const events_at_a_time = 50

pub view HistoryList(events: [Event]) {
  var limit = events_at_a_time

  if events.is_empty() { <p class="empty">"Nothing has happened yet."</p> }
  <ol class="history">
    for i, event in events.first_items(@limit) key i {
      <li>
        <p>{event.text}</p>
        <small class="muted">"{event.by} · {locale.date_time(event.at)}"</small>
      </li>
    }
  </ol>
  if events.size > @limit {
    <button on.click={@limit += events_at_a_time}>"Show earlier"</button>
  }
}

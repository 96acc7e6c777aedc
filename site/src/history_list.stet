import locale
import ../../src/history { Event }

pub const events_at_a_time = 50

// It shows the first `limit` events, and offers more if it's given more.
pub view HistoryList(events: [Event], edit limit: Int) {
  if events.is_empty() { <p class="empty">"Nothing has happened yet."</p> }
  <ol class="history">
    for i, event in events.first_items(@limit) key i {
      <li>
        <p>{event.text}</p>
        <small class="muted">"{event.by} · {locale.date_time(event.at)}"</small>
      </li>
    }
  </ol>
  if events.size > @limit {
    <button on.click={@limit += events_at_a_time}>"Show earlier"</button>
  }
}

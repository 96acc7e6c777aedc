import locale
import ../../src/history { Event }

pub view HistoryList(events: [Event]) {
  if events.is_empty() { <p class="empty">"Nothing has happened yet."</p> }
  <ol class="history">
    for i, event in events key i {
      <li>
        <p>{event.text}</p>
        <small class="muted">"{event.by} · {locale.date_time(event.at)}"</small>
      </li>
    }
  </ol>
}

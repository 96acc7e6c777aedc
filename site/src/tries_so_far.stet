import locale
import ../../src/tries { Tried }

// The time has its seconds, since a call that comes a few too early doesn't count.
pub view TriesSoFar(tried: Tried) {
  <small class="muted tries">
    "{tried.counted} of {tried.needed.with_noun("try", "tries")}"
    if tried.next_counts is some(next) {
      " · the next counts from {locale.date_time(next, time_style: :medium)}"
    }
  </small>
}

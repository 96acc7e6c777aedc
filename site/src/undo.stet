// Offering to undo an answer or a missed call.
import calls { Seen }
import widgets/toasts
import ../../src/answers { Recorded }
import ../../src/phoning

pub type Saved = answer(Recorded) | miss(member: Text, id: Text)

data Offer { text: Text, saved: Saved }

// These are outside the views, so that Undo still works after moving on to the next call.
var offers: List<Offer> = []

pub fn offer(text: Text, saved: Saved) { @offers.push(Offer { text, saved }) }

pub view UndoOffers() {
  for it in @offers key it.saved { <UndoOffer offer={it}/> }
}

// This waits in a task. An action that waited, and might then save, would count as unsaved work,
// and the page would warn anyone who left meanwhile.
view UndoOffer(offer: Offer) {
  task show {
    if await toasts.show_with_button(offer.text, "Undo") { undo(offer.saved) }
    @offers.retain(it => it != offer)
  }
}

action undo(saved: Saved) {
  overlap if running

  match saved {
    // allow(unchecked-edit): This is the answer as it was recorded, which no refresh changes.
    :answer(recorded) =>
      await Server.answers.take_back(Seen.of(recorded), "It was recorded by mistake.")
    :miss(member, id) => await Server.phoning.remove_miss(member, id)
  }
}

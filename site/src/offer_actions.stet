// The buttons on a load's card. The server says which ones this person has.
import calls
import widgets/dialog
import widgets/toasts
import ../../src/board { Card }
import ../../src/planning
import ./offer_card { load_text }
import ./proposals { ProposeButton }

pub view OfferActions(card: Card) {
  live decision = calls.deciding_on(card.deal)
  live load = load_text(card.deal)

  fn decline() {
    detail = "{card.hauler} would have to offer it again."
    if await dialog.confirm(
      "Decline {@load}?",
      detail: detail,
      accept: "Decline offer",
      is_destructive: true,
    ) {
      await Server.planning.decline(@decision.seen)
    }
  }

  <div class="row actions">
    if card.actions.has(:accept) and card.verdict?.mark() is some(mark) and mark != :overflows {
      <button
        class="small"
        class.primary={mark is :prevents_shortage}
        aria-label="Accept {@load}"
        on.click={
          news = "Booked {@load}."
          await Server.planning.accept(@decision.seen, mark)
          toasts.show(news, kind: :success)
        }
      >
        "Accept"
      </button>
    }
    if card.actions.has(:propose) { <ProposeButton card={card}/> }
    if card.actions.has(:decline) {
      <button class="small ghost" aria-label="Decline {@load}" on.click={await decline()}>
        "Decline"
      </button>
    }
  </div>
}

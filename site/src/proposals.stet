// Proposing another date for a load, and answering that proposal.
import calls
import widgets/dialog
import widgets/toasts
import ../../share/outlook { Outlook }
import ../../share/wording { day_text, load_text }
import ../../src/board { Card }
import ../../src/moving
import ./day_picker { DayPicker }
import ./deals { deal_text }
import ./marks { VerdictLine }

// A form that's open stays so if its button goes, and sending it then gets the server's reason.
pub view ProposeButton(card: Card) {
  live decision = calls.deciding_on(card.deal)
  var is_open = false

  if card.actions.has(:propose) {
    <button
      class="small"
      aria-label="Propose a date for {deal_text(card.deal)}"
      on.click={@is_open = true}
    >
      "Propose a date"
    </button>
  }
  if @is_open {
    <dialog.Dialog aria-label="Propose another date" on.close={@is_open = false}>
      <form
        on.submit={
          news = "{card.hauler} has been asked about the new date."
          await Server.moving.propose(@decision.seen, form)
          toasts.show(news, kind: :success)
          @is_open = false
        }
      >
        <h2>"Propose another date"</h2>
        <p class="muted typed">
          "{card.hauler} has {deal_text(card.deal)}. If they agree, it's booked for the new day at the same price."
        </p>
        <OtherDays card={card}/>
        <footer>
          <button type="button" on.click={@is_open = false}>"Cancel"</button>
          <button class="primary">"Send proposal"</button>
        </footer>
      </form>
    </dialog.Dialog>
  }
}

view OtherDays(card: Card) {
  live others = Server.moving.outlook_without(card.deal.id)

  if @others is some(outlook) {
    <DayPicker
      outlook={outlook}
      liters={card.deal.liters}
      must_fit={true}
      taken={card.deal.day}
      booked_for={card.booked_for}
    />
  } else {
    <div class="skeleton" style.height="22rem"></div>
  }
}

// The date that's been proposed, with this person's buttons for it.
pub view Proposal(card: Card, outlook: Outlook) {
  live decision = calls.deciding_on(card.deal)
  live load = deal_text(card.deal)

  day = card.deal.proposed_day else return

  <div class="proposal stack">
    <strong>"The plant proposes {day_text(day)}"</strong>
    if card.proposal_verdict is some(verdict) { <VerdictLine verdict={verdict} outlook={outlook}/> }
    <div class="row actions">
      if card.actions.has(:agree) and card.proposal_verdict?.mark() != :overflows {
        <button
          class="small primary"
          on.click={
            news = "Booked {load_text(card.deal.liters, day)}."
            await Server.moving.agree(@decision.seen)
            toasts.show(news, kind: :success)
          }
        >
          "Agree to {day_text(day)}"
        </button>
      }
      if card.actions.has(:keep_date) {
        <button class="small" on.click={await Server.moving.keep_date(@decision.seen)}>
          "Keep {day_text(card.deal.day)}"
        </button>
      }
      if card.actions.has(:retract) {
        <button
          class="small"
          aria-label="Take back the proposal for {@load}"
          on.click={await Server.moving.retract(@decision.seen)}
        >
          "Take back"
        </button>
      }
    </div>
  </div>
}

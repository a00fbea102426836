// The buttons on a load's card. The server says which ones this person has.
import calls { Seen }
import time { Date }
import widgets/dialog
import widgets/toasts
import ../../src/board { Card }
import ../../src/deal { Deal }
import ../../src/hauling
import ../../src/planning
import ./offer_card { load_text }
import ./proposals { ProposeButton }
import ./reading_form { ReadingDialog }
import ./trial { TryButton }

pub view OfferActions(card: Card, today: Date, is_planner: Bool) {
  <div class="row actions">
    if card.actions.has(:accept) { <AcceptButton card={card}/> }
    if card.actions.has(:confirm_delivery) and card.deal.day < today {
      <SignWithReadingButton deal={card.deal}/>
    } else if card.actions.has(:confirm_delivery) {
      <AskingButton
        deal={card.deal}
        verb="Sign for"
        detail="This records that the water has arrived."
        is_destructive={false}
        on.yes={await Server.planning.confirm_delivery(value)}
      />
    }
    if is_planner { <ProposeButton card={card}/> }
    if card.actions.has(:decline) {
      <AskingButton
        deal={card.deal}
        verb="Decline"
        detail="{card.hauler} would have to offer it again."
        on.yes={await Server.planning.decline(value)}
      />
    }
    if card.actions.has(:cancel) { <CancelButton card={card}/> }
    if card.actions.has(:withdraw) {
      <AskingButton
        deal={card.deal}
        verb="Withdraw"
        detail="The plant will no longer be able to count on it."
        on.yes={await Server.hauling.withdraw(value)}
      />
    }
    if card.verdict is not none { <TryButton card={card} is_planner={is_planner}/> }
  </div>
}

view SignWithReadingButton(deal: Deal) {
  var is_open = false

  <button class="small primary" aria-label="Sign for {load_text(deal)}" on.click={@is_open = true}>
    "Sign for"
  </button>
  if @is_open {
    <ReadingDialog ticked_id={deal.id} on.close={@is_open = false}/>
  }
}

view AcceptButton(card: Card) {
  live decision = calls.deciding_on(card.deal)

  if card.verdict?.mark() is some(mark) and mark != :overflows {
    <button
      class="small"
      class.primary={mark is :prevents_shortage}
      aria-label="Accept {load_text(card.deal)}"
      on.click={
        news = "Booked {load_text(card.deal)}."
        await Server.planning.accept(@decision.seen, mark)
        toasts.show(news, kind: :success)
      }
    >
      "Accept"
    </button>
  }
}

// The hauler may be disabled while the question is open, and the planner is then warned afterward.
view CancelButton(card: Card) {
  var was_warned = false
  live warning = "{card.hauler} is disabled and won't be told, so let them know yourself."

  <AskingButton
    deal={card.deal}
    verb="Cancel"
    detail={
      if card.is_hauler_disabled {
        "It will no longer count toward the level. {@warning}"
      } else {
        "It will no longer count toward the level, and {card.hauler} will see that it's off."
      }
    }
    on.ask={@was_warned = card.is_hauler_disabled}
    on.yes={
      (needs_warning, late_warning) = (not @was_warned, @warning)
      is_disabled = await Server.planning.cancel(value)
      if is_disabled and needs_warning { toasts.show(late_warning, kind: :warning, duration: 0s) }
    }
  />
}

// For a step that can't be undone.
view AskingButton(
  deal: Deal,
  verb: Str,
  detail: Str,
  is_destructive: Bool = true,
  on.ask,
  on.yes: Seen<Deal>,
) {
  live decision = calls.deciding_on(deal)
  live label = "{verb} {load_text(deal)}"

  <button
    class="small {if is_destructive { "ghost" } else { "primary" }}"
    aria-label={@label}
    on.click={
      on.ask()
      is_sure = await dialog.confirm(
        "{@label}?",
        detail: detail,
        accept: "{verb} load",
        decline: "Go back",
        is_destructive: is_destructive,
      )
      if is_sure { await on.yes(@decision.seen) }
    }
  >
    {verb}
  </button>
}

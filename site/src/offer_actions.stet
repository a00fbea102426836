// The buttons on a load's card. The server says which ones this person has.
import calls { Seen }
import time { Date }
import widgets/dialog
import widgets/toasts
import ../../src/board { Card }
import ../../src/deal { Deal }
import ../../src/hauling
import ../../src/planning
import ./deals { deal_text, is_overdue }
import ./proposals { ProposeButton }
import ./reading_form { ReadingDialog }
import ./trial { TryButton }

pub view OfferActions(card: Card, today: Date, is_planner: Bool) {
  <div class="row actions">
    if card.actions.has(:accept) { <AcceptButton card={card}/> }
    if card.actions.has(:confirm_delivery) and is_overdue(card.deal, today) {
      <SignWithReadingButton deal={card.deal}/>
    } else if card.actions.has(:confirm_delivery) {
      <AskingButton
        deal={card.deal}
        verb="Sign for"
        detail="This records that the water has arrived."
        is_destructive={false}
        on.yes={await Server.planning.confirm_delivery(value)}
      />
    }
    if is_planner { <ProposeButton card={card}/> }
    if card.actions.has(:decline) {
      <AskingButton
        deal={card.deal}
        verb="Decline"
        detail="{card.hauler} would have to offer it again."
        on.yes={await Server.planning.decline(value)}
      />
    }
    if card.actions.has(:cancel) { <CancelButton card={card}/> }
    if card.actions.has(:withdraw) {
      <AskingButton
        deal={card.deal}
        verb="Withdraw"
        detail="The plant will no longer be able to count on it."
        on.yes={await Server.hauling.withdraw(value)}
      />
    }
    if card.verdict is not none { <TryButton card={card} is_planner={is_planner}/> }
  </div>
}

view SignWithReadingButton(deal: Deal) {
  var is_open = false

  <button class="small primary" aria-label="Sign for {deal_text(deal)}" on.click={@is_open = true}>
    "Sign for"
  </button>
  if @is_open {
    <ReadingDialog ticked_id={deal.id} on.close={@is_open = false}/>
  }
}

view AcceptButton(card: Card) {
  live decision = calls.deciding_on(card.deal)

  if card.verdict?.mark() is some(mark) and mark != :overflows {
    <button
      class="small"
      class.primary={mark is :prevents_shortage}
      aria-label="Accept {deal_text(card.deal)}"
      on.click={
        news = "Booked {deal_text(card.deal)}."
        await Server.planning.accept(@decision.seen, mark)
        toasts.show(news, kind: :success)
      }
    >
      "Accept"
    </button>
  }
}

// The hauler may be disabled while the question is open, and the planner is then warned afterward.
view CancelButton(card: Card) {
  live decision = calls.deciding_on(card.deal)
  live warning = "{card.hauler} is disabled and won't be told, so let them know yourself."
  live detail = if card.is_hauler_disabled {
    "It will no longer count toward the level. {@warning}"
  } else {
    "It will no longer count toward the level, and {card.hauler} will see that it's off."
  }

  <button
    class="small ghost"
    aria-label="Cancel {deal_text(card.deal)}"
    on.click={
      was_warned = card.is_hauler_disabled
      if not await is_sure("Cancel", card.deal, @detail) { return }
      canceled = await Server.planning.cancel(@decision.seen)
      if canceled.is_hauler_disabled and not was_warned {
        toasts.show(@warning, kind: :warning, duration: 0s)
      }
    }
  >
    "Cancel"
  </button>
}

// For a step that can't be undone.
view AskingButton(
  deal: Deal,
  verb: Str,
  detail: Str,
  is_destructive: Bool = true,
  on.yes: Seen<Deal>,
) {
  live decision = calls.deciding_on(deal)

  <button
    class="small {if is_destructive { "ghost" } else { "primary" }}"
    aria-label="{verb} {deal_text(deal)}"
    on.click={
      if await is_sure(verb, deal, detail, is_destructive: is_destructive) {
        await on.yes(@decision.seen)
      }
    }
  >
    {verb}
  </button>
}

fn is_sure(verb: Text, deal: Deal, detail: Text, is_destructive: Bool = true) -> Bool {
  await dialog.confirm(
    "{verb} {deal_text(deal)}?",
    detail: detail,
    accept: "{verb} load",
    decline: "Go back",
    is_destructive: is_destructive,
  )
}

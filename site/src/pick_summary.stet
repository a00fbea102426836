// Suggesting a pick, summing it up, and booking it.
import calls
import icons { Icon }
import widgets/toasts
import ../../share/outlook { Outlook }
import ../../share/pick { Effect, effect_of }
import ../../share/units { Money }
import ../../share/wording { day_text, liters_text, total_text }
import ../../src/board { Board, Card }
import ../../src/deal { Deal }
import ../../src/picking
import ./deals { deal_text }
import ./prices { price_text }
import ./trial { loads_of, tried_cards }

pub view SuggestButton() {
  <button
    on.click={
      ids = await Server.picking.suggest()
      Server.refresh()  // A board that's behind would show only part of the set.
      trial.try_only(ids)
      if ids.is_empty() { toasts.show("No waiting offer would help.") }
    }
  >
    <Icon name={icons.sparkles}/>"Suggest loads"
  </button>
}

// This stays in view while they scroll through the offers.
pub view PickSummary(board: Board) {
  var refusals = 0
  live cards = tried_cards(board)
  live deals = @cards.map(card => card.deal)
  live effect = effect_of(loads_of(@deals, board.outlook), board.outlook)

  if @deals.is_empty() { return }

  <aside class="pick card stack" aria-label="Your pick" tabindex="-1">
    <details>
      <summary>
        "{@deals.size.with_noun("load", "loads")}, {liters_text(@deals.sum(deal => Int(deal.liters)))}, "
        {price_text(@deals.sum(deal => Money(deal.price)), board.currency)}
      </summary>
      <PickedLoads cards={@cards} currency={board.currency}/>
    </details>
    <Findings effect={@effect} outlook={board.outlook}/>
    <div class="row">
      // A change that they didn't make stops their next press. The key forgets that change once
      // they've picked again, or have just been told of it.
      <AcceptAllButton
        key={(@refusals, trial.tried_ids.join(" "))}
        deals={@deals}
        covered={@effect.covered}
        on.refusal={@refusals += 1}
      />
      <button on.click={trial.try_only([])}>"Clear"</button>
      <button class="ghost end narrow-only" on.click={Window.scroll_into_view("chart")}>
        <Icon name={icons.chart_area}/>"Chart"
      </button>
    </div>
  </aside>
}

view AcceptAllButton(deals: List<Deal>, covered: Int, on.refusal) {
  live decision = calls.deciding_on(deals)

  <button
    class="primary"
    on.click={
      news = "Booked {deals.size.with_noun("load", "loads")}."
      await Server.picking.accept_all(@decision.seen, covered) catch refusal {
        await on.refusal()
        fail refusal
      }

      toasts.show(news, kind: :success)
    }
  >
    "Accept all"
  </button>
}

view PickedLoads(cards: List<Card>, currency: Str) {
  <ul>
    for card in cards key card.deal.id {
      <li>
        <div>
          {deal_text(card.deal)}
          <small class="muted">
            "{price_text(card.deal.price, currency)} from " <bdi class="typed">{card.hauler}</bdi>
          </small>
        </div>
        <button
          class="ghost icon"
          aria-label="Leave out {deal_text(card.deal)}"
          on.click={trial.stop_trying(card.deal.id)}
        >
          <Icon name={icons.x}/>
        </button>
      </li>
    }
  </ul>
}

view Findings(effect: Effect, outlook: Outlook) {
  <div class="findings" role="status">
    if effect.added_overflow is some(spilled) {
      <p class="status danger">"Overflows by {total_text(spilled, outlook)}"</p>
    }
    if effect.still_needed is some(needed) {
      <p class="status warning">"Still needed: {total_text(needed, outlook)}"</p>
    } else {
      <p class="status success">"Nothing still needed in the next {outlook.window} days"</p>
    }
    if effect.below_reserve is some(day) {
      <p class="status warning">"{day_text(outlook.date(day))} ends below the reserve"</p>
    } else if outlook.reserve > 0 {
      <p class="status success">"No day in the next {outlook.window} ends below the reserve"</p>
    }
  </div>
}

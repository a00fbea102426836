// One load on the board.
import time { Date }
import ../../src/board { Board, Card }
import ../../src/deal { Deal }
import ../../src/obstacles { InTheWay }
import ./deals { deal_text, is_overdue }
import ./marks { VerdictLine }
import ./offer_actions { OfferActions }
import ./prices { price_text, rate }
import ./proposals { Proposal }

pub view OfferCard(card: Card, board: Board, is_planner: Bool) {
  live deal = card.deal

  <li class="offer card" tabindex="-1">
    <div class="terms">
      <h3>{deal_text(@deal)}</h3>
      <strong class="price">{price_text(@deal.price, board.currency)}</strong>
      <small class="hauler typed">{card.hauler}</small>
      <small class="rate">
        "{price_text(rate(@deal.price, @deal.liters), board.currency)} per 1,000 L"
      </small>
    </div>
    if not card.note.is_blank() { <p class="note typed">"“{card.note}”"</p> }
    if card.verdict is some(verdict) { <VerdictLine verdict={verdict} outlook={board.outlook}/> }
    <InTheWayList loads={card.in_the_way} currency={board.currency}/>
    if @deal.stage is :booked {
      <p><BookedBadge deal={@deal} today={board.outlook.today} read_on={board.read_on}/></p>
    }
    if card.is_hauler_disabled { <p><span class="badge danger">"Hauler disabled"</span></p> }
    <Proposal card={card} outlook={board.outlook}/>
    <OfferActions card={card} today={board.outlook.today} is_planner={is_planner}/>
  </li>
}

view InTheWayList(loads: InTheWay, currency: Str) {
  if loads.listed.is_empty() { return }
  <div class="in-the-way">
    <h4>"In the way"</h4>
    <ul>
      for load in loads.listed key load.deal.id {
        // A name that reads from right to left would otherwise take the price along with it.
        <li>
          "{deal_text(load.deal)} from "
          <bdi class="typed">{load.hauler}</bdi>
          ", {price_text(load.deal.price, currency)}"
        </li>
      }
    </ul>
    if loads.more > 0 { <p class="muted">"and {loads.more.with_commas()} more"</p> }
  </div>
}

// A load is taken to have come on its day, until a later day's reading is saved without it.
view BookedBadge(deal: Deal, today: Date, read_on: Date) {
  if deal.day < read_on {
    <span class="badge warning">"Late, and not counted"</span>
  } else if is_overdue(deal, today) {
    <span class="badge warning">"Not signed for yet"</span>
  } else {
    <span class="badge primary">
      if deal.day == today { "Due today" } else { "Booked" }
    </span>
  }
}

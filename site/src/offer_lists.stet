// The loads that are still in play, grouped by whose move it is.
import widgets/tabs
import ../../src/board { Board, Card }
import ../../src/deal { Deal }
import ./offer_card { OfferCard }

table Lane  | title: Str     | if_empty: Str {
  undecided | "To decide"    | "No offers are waiting. New ones show up here as haulers make them."
  proposed  | "With haulers" | "No proposed dates are waiting for an answer."
  booked    | "Booked"       | "No settled deliveries are coming up."
}

fn lane_of(deal: Deal) -> Lane {
  if deal.proposed_day is not none { return :proposed }
  if deal.stage is :booked { :booked } else { :undecided }
}

fn cards_in(lane: Lane, board: Board) -> List<Card> {
  board.cards.filter(card => lane_of(card.deal) == lane)
}

pub view PlannerLists(board: Board) {
  var lane = Lane.undecided
  live overdue = cards_in(:booked, board).count(card => card.deal.day < board.outlook.today)

  if @overdue > 0 {
    <div class="alert warning">
      <span>
        "Nobody has signed for {@overdue.with_noun("load", "loads")} from earlier days. "
        <button class="link" on.click={@lane = :booked}>"Review"</button>
      </span>
    </div>
  }
  <tabs.Tabs
    id="lanes"
    aria-label="Loads"
    items={Lane.all}
    selected={@lane}
    on.select={@lane = value}
  >
    view label(tab) { "{tab.title} ({cards_in(tab, board).size})" }
  </tabs.Tabs>
  <tabs.Panel id="lanes"><Cards lane={@lane} board={board}/></tabs.Panel>
}

// A hauler has few loads, so none is put behind a tab.
pub view HaulerLists(board: Board) {
  if not cards_in(:proposed, board).is_empty() {
    <h2>"Needs your answer"</h2>
    <Cards lane={:proposed} board={board}/>
  }
  <h2>"Waiting for the plant"</h2>
  <Cards lane={:undecided} board={board} if_empty="You have no offers waiting."/>
  <h2>"Booked"</h2>
  <Cards lane={:booked} board={board} if_empty="You have no settled deliveries coming up."/>
}

view Cards(lane: Lane, board: Board, if_empty: Str? = none) {
  live cards = cards_in(lane, board)

  if @cards.is_empty() {
    <p class="empty">{if_empty else lane.if_empty}</p>
  } else {
    <ul class="offers" tabindex="-1">
      for card in @cards key card.deal.id { <OfferCard card={card} board={board}/> }
    </ul>
  }
}

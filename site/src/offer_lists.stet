// The loads that are still in play, grouped by whose move it is.
import widgets/tabs
import ../../src/board { Board, Card }
import ../../src/deal { Deal }
import ./deals { is_overdue }
import ./offer_card { OfferCard }
import ./pick_summary { PickSummary, SuggestButton }

table Lane  | title: Str     | if_empty: Str {
  undecided | "To decide"    | "No offers are waiting. New ones show up here as haulers make them."
  proposed  | "With haulers" | "No proposed dates are waiting for an answer."
  booked    | "Booked"       | "No settled deliveries are coming up."
}

fn lane_of(deal: Deal) -> Lane {
  if deal.proposed_day is not none { return :proposed }
  if deal.stage is :booked { :booked } else { :undecided }
}

fn cards_in_lane(lane: Lane, board: Board) -> List<Card> {
  board.cards.filter(card => lane_of(card.deal) == lane)
}

// The same, but Booked also has the overdue loads that a date is proposed for, so that one of the
// planner's tabs has them all.
fn cards_in_lane_or_overdue(lane: Lane, board: Board) -> List<Card> {
  board.cards.filter(card => {
    lane_of(card.deal) == lane or (lane is :booked and is_overdue(card.deal, board.outlook.today))
  })
}

pub view PlannerLists(board: Board) {
  var lane = Lane.undecided
  live overdue = board.cards.count(card => is_overdue(card.deal, board.outlook.today))

  if @overdue > 0 {
    <div class="alert warning">
      <span>
        "Nobody has signed for {@overdue.with_noun("load", "loads")} from earlier days. "
        <button class="link" on.click={@lane = :booked}>"Review"</button>
      </span>
    </div>
  }
  <SuggestButton/>
  <tabs.Tabs
    id="lanes"
    aria-label="Loads"
    items={Lane.all}
    selected={@lane}
    on.select={@lane = value}
  >
    view label(tab) { "{tab.title} ({cards_in_lane_or_overdue(tab, board).size})" }
  </tabs.Tabs>
  <tabs.Panel id="lanes">
    <Cards
      cards={cards_in_lane_or_overdue(@lane, board)}
      board={board}
      if_empty={@lane.if_empty}
      is_planner={true}
    />
  </tabs.Panel>
  <PickSummary board={board}/>
}

// A hauler has few loads, so none is put behind a tab.
pub view HaulerLists(board: Board) {
  if not cards_in_lane(:proposed, board).is_empty() {
    <h2>"Needs your answer"</h2>
    <Cards cards={cards_in_lane(:proposed, board)} board={board}/>
  }
  <h2>"Waiting for the plant"</h2>
  <Cards
    cards={cards_in_lane(:undecided, board)}
    board={board}
    if_empty="You have no offers waiting."
  />
  <h2>"Booked"</h2>
  <Cards
    cards={cards_in_lane(:booked, board)}
    board={board}
    if_empty="You have no settled deliveries coming up."
  />
}

view Cards(cards: List<Card>, board: Board, if_empty: Str = "", is_planner: Bool = false) {
  if cards.is_empty() {
    <p class="empty">{if_empty}</p>
  } else {
    <ul class="offers" tabindex="-1">
      for card in cards key card.deal.id {
        <OfferCard card={card} board={board} is_planner={is_planner}/>
      }
    </ul>
  }
}

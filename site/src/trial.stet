// Trying offers on the chart, without booking them. Those that a planner is trying are their pick.
import icons { Icon }
import ../../share/forecast { Load }
import ../../share/outlook { Outlook }
import ../../src/board { Board, Card }
import ../../src/deal { Deal }
import ./deals { deal_text }

pub var tried_ids = List<Text>()

// A load that has since been booked is already in the level, so it's no longer tried on top.
pub fn tried_cards(board: Board) -> List<Card> {
  board.cards.filter(card => @tried_ids.has(card.deal.id) and card.verdict is not none)
}

pub fn loads_of(deals: [Deal], outlook: Outlook) -> List<Load> {
  deals.map(deal => outlook.load(deal.day, deal.liters))
}

pub action try_only(ids: List<Text>) { @tried_ids = ids }

pub action stop_trying(id: Text) { @tried_ids.retain(other => other != id) }

// A planner stays among the offers, to go on picking. A hauler is taken to the chart.
pub view TryButton(card: Card, is_planner: Bool) {
  live is_tried = @tried_ids.has(card.deal.id)

  <button
    class="small ghost end"
    aria-label="Try {deal_text(card.deal)}"
    aria-pressed={@is_tried}
    data-tip="See it on the chart"
    on.click={
      if @is_tried {
        stop_trying(card.deal.id)
      } else if is_planner {
        @tried_ids.push(card.deal.id)
      } else {
        try_only([card.deal.id])
        Window.scroll_into_view("chart")
      }
    }
  >
    <Icon name={icons.chart_area}/>"Try"
  </button>
}

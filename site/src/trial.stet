// Trying an offer on the chart, without booking it.
import icons { Icon }
import ../../src/board { Board, Card }
import ../../src/deal { Deal }
import ./offer_card { load_text }

var tried_id: Text? = none

// A load that has since been booked is already in the level, so it's no longer tried on top.
pub fn tried_deal(board: Board) -> Deal? {
  board.cards.first_where(card => card.deal.id == @tried_id and card.verdict is not none)?.deal
}

pub view TryButton(card: Card) {
  live is_tried = card.deal.id == @tried_id

  <button
    class="small ghost end"
    aria-label="Try {load_text(card.deal)}"
    aria-pressed={@is_tried}
    data-tip="See it on the chart"
    on.click={
      @tried_id = if @is_tried { none } else { card.deal.id }
      if @tried_id is not none { Window.scroll_into_view("chart") }
    }
  >
    <Icon name={icons.chart_area}/>"Try"
  </button>
}

// One load on the board.
import ../../share/outlook { Outlook }
import ../../share/verdict { Verdict }
import ../../share/wording { day_text, liters_text, verdict_text }
import ../../src/board { Board, Card }
import ./marks { MarkBadge }
import ./offer_actions { OfferActions }
import ./prices { price_text, rate }

pub view OfferCard(card: Card, board: Board) {
  live deal = card.deal

  <li class="offer card" tabindex="-1">
    <div class="terms">
      <h3>"{liters_text(@deal.liters)} on {day_text(@deal.day)}"</h3>
      <strong class="price">{price_text(@deal.price, board.currency)}</strong>
      <small class="hauler">{card.hauler}</small>
      <small class="rate">
        "{price_text(rate(@deal.price, @deal.liters), board.currency)} per 1,000 L"
      </small>
    </div>
    if not card.note.is_blank() { <p class="note">"“{card.note}”"</p> }
    if card.verdict is some(verdict) { <VerdictLine verdict={verdict} outlook={board.outlook}/> }
    <OfferActions card={card}/>
  </li>
}

view VerdictLine(verdict: Verdict, outlook: Outlook) {
  <p class="verdict">
    <MarkBadge mark={verdict.mark()}/>
    <span class="reason">{verdict_text(verdict, outlook)}</span>
  </p>
}

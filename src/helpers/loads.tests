// Offering, booking and moving loads, and reading them off the board. A `day` is one in March 2027.
// A name such as `offering` only makes the call, for a test to send as whoever it likes.
import calls { ExportCall, Seen }
import server/scenarios { TestClient }
import ../../share/units { Price, Volume }
import ../board { Card }
import ../deal { Deal }
import ../hauling { NewOffer }
import ../moving
import ../offer { Note }
import ../picking
import ../planning
import ./sample_plant { board_of, march }

pub fn offering(day: Int, liters: Volume, price: Price = 100, note: Note = "") -> ExportCall<()> {
  Server.hauling.offer_load("USD", NewOffer { day: march(day), liters, price, note })
}

pub fn accepting(deal: Deal) -> ExportCall<()> { Server.planning.accept(Seen.of(deal), :fits) }

pub fn accepting_all(deals: List<Deal>, shown_cover: Int = 0) -> ExportCall<()> {
  Server.picking.accept_all(Seen.of(deals), shown_cover)
}

pub fn agreeing(deal: Deal) -> ExportCall<()> { Server.moving.agree(Seen.of(deal)) }

// ## Steps that return the deal as they leave it

pub fn offered(hauler: TestClient, day: Int, liters: Volume, price: Price = 100) -> Deal {
  hauler.send(offering(day, liters, price))
  (cards(hauler).max_by(card => card.deal.id) else panic("it isn't listed")).deal
}

pub fn booked(
  planner: TestClient,
  hauler: TestClient,
  day: Int,
  liters: Volume,
  price: Price = 100,
) -> Deal {
  deal = offered(hauler, day, liters, price)
  planner.send(accepting(deal))
  latest(planner, deal)
}

pub fn proposed(planner: TestClient, deal: Deal, day: Int) -> Deal {
  planner.send(Server.moving.propose(Seen.of(deal), march(day)))
  latest(planner, deal)
}

// ## What someone's board has

pub fn cards(user: TestClient) -> List<Card> { board_of(user).cards }

pub fn card_of(user: TestClient, id: Str) -> Card {
  cards(user).first_where(card => card.deal.id == id) else panic("it isn't listed")
}

// Returns the deal as it stands now.
pub fn latest(user: TestClient, deal: Deal) -> Deal { card_of(user, deal.id).deal }

pub fn waiting(user: TestClient) -> List<Deal> {
  cards(user).map(card => card.deal).filter(deal => deal.stage is :offered)
}

// The liters that are due on each of the next four days.
pub fn deliveries(user: TestClient) -> List<Int> {
  board_of(user).outlook.plan.flows[..4].map(flow => Int(flow.delivered))
}

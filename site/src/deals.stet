// What the page says and decides about a deal, wherever it's shown.
import time { Date }
import ../../share/wording { load_text }
import ../../src/deal { Deal }

pub fn deal_text(deal: Deal) -> Text { load_text(deal.liters, deal.day) }

// It's booked for an earlier day, and nobody has signed for it.
pub fn is_overdue(deal: Deal, today: Date) -> Bool { deal.stage is :booked and deal.day < today }

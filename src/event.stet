// A record of something that was done to a load.
import time { Date }
import ../share/stages { Action }
import ../share/units { Volume }
import ../share/wording { day_text, liters_text }

// `day` is the load's date afterward, or for a proposal, the date that was proposed.
pub data Event {
  at: Moment,
  actor_id: Text,
  hauler_id: Text,
  action: Action,
  liters: Volume,
  day: Date,
  was_booked: Bool,
}

pub fn Event.sentence(self, actor: Str, hauler: Str) -> Text {
  (water, day) = (liters_text(@liters), day_text(@day))
  match @action {
    :accept => "{actor} booked {water} from {hauler} for {day}"
    :decline => "{actor} declined {water} from {hauler} for {day}"
    :propose => "{actor} proposed {day} for {water} from {hauler}"
    :retract => "{actor} took back the proposed date for {water} from {hauler}"
    :confirm_delivery => "{actor} signed for {water} from {hauler}, due {day}"
    :cancel => "{actor} canceled {water} from {hauler} for {day}"
    :agree => "{actor} agreed to bring {water} on {day}"
    :keep_date => "{actor} turned down another date, and kept {water} on {day}"
    :withdraw if @was_booked => "{actor} pulled out of bringing {water} on {day}"
    :withdraw => "{actor} withdrew an offer of {water} for {day}"
  }
}

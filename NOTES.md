# Notes

## Open questions
The brief is silent on these. Each says what the app does until the owner decides otherwise.

- **How far ahead does a shortage count?** The tank always runs dry in the end, so with no limit every load that fits would "prevent a shortage". It counts within the planning window, which is 14 days unless a planner changes it. A load that's dated after the window counts if its own day is short.
- **May haulers see the tank?** They see its level, each day's washing and each day's total of booked water, so that they can offer useful dates. That also tells them when the plant is desperate. Anyone with an email address can join as a hauler.
- **Does agreeing to a date book the load?** Yes. A proposal is the plant's word that it will take the load on that date, if it still fits when the hauler agrees.
- **What if the tank is already set to overflow?** A higher reading, less washing or a smaller tank is a fact, so it's saved, and the board warns of the overflow. Another load is then refused only if it would add to what spills.

## Rules that must always hold
Who may do what:
- A visitor sees nothing but the way to sign in or join.
- A hauler sees the tank's coming days and their own offers. They never see another hauler's offer, note or price, or whose load is booked.
- Only a hauler makes an offer, in their own name, and only they can withdraw it.
- A planner sees every offer. Only a planner accepts, declines or cancels a load, proposes a date, or confirms a delivery, and never for an offer of their own.
- Only a planner changes the tank, its level or the washing plan.
- An admin is a planner who also gives out roles.

The water:
- A day's deliveries go into the tank before that day's washing comes out.
- No load is accepted if it would overflow the tank on its day or on any later one. The same goes for moving a booked load.
- Only accepted and delivered loads count toward the level.
- No load is offered, proposed or accepted for a day that has passed.

The deal:
- A load's date moves only when its hauler agrees, and only to the date that a planner proposed.
- A load is taken whole. Its size, its price and its hauler never change, and no offer is ever erased.
- A load that's delivered, declined, withdrawn or canceled stays that way.
- The currency doesn't change once there's an offer.

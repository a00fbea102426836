# Notes

## Open questions
None.

## Rules that must always hold
Who may do what:
- A visitor sees nothing but the way to sign in or join.
- A hauler sees the tank's level, each day's washing, each day's total of booked water, and their own offers. They never see another hauler's offer, note or price, or whose load is booked. That goes for mail too, by the role that they have when it's sent.
- Only a hauler makes an offer, in their own name, and only they can withdraw it.
- A planner sees every offer. Only a planner accepts, declines or cancels a load, proposes a date, or signs for a delivery, and never for an offer of their own.
- Only a planner changes the tank, its level or the washing plan, gets a suggestion or books a pick. An admin is a planner who also gives out roles.

The water:
- A day's deliveries go into the tank before that day's washing comes out. Only accepted and delivered loads count.
- No load is accepted or moved, alone or in a pick, if it would overflow the tank on its day or on any later one. If the tank is already set to overflow, a load is refused only if it would add to what spills.
- No load is offered, proposed or accepted for a day that has passed.
- Moving a booked load that's due today or later is never marked "Prevents a shortage" or "Fits" if it adds to a shortage between its two dates.
- A load from an earlier day is never signed for without a reading that has it in.
- The reserve is never more than the tank's size.
- A suggested set adds to no overflow on any day, and no other such set is better. The best has the least shortage in the planning window, then the least below the reserve, added up over the ends of the window's days, then the lowest price, and then the fewest loads.
- A pick is booked whole or not at all.
- A load is listed as in the way of an offer only if canceling it alone would let the offer be accepted on its own date.

The deal:
- A load's date moves only when its hauler agrees, and only to the date that a planner proposed. Agreeing books the load, if it still fits.
- A load is taken whole. Its size, its price and its hauler never change, and no offer is ever erased.
- A booked load is never reopened. Only a booked load is canceled or signed for, and it's never signed for before its day.
- A load that's delivered, declined, withdrawn or canceled stays that way.
- The currency doesn't change once there's an offer.
- No change of settings sets the plant's date back.

What people are told:
- Each person's mails about one load go out in the order of the decisions, also across a restart.
- No note or name hides a price or a button, or makes a page scroll sideways. The text itself wraps, or is cut off.
- The page never promises that a disabled hauler will hear of a change, and no date is proposed to one.

## Other rules that a user would notice
People:
- Anyone with an email address can join as a hauler, with no approval and no limit on the number of accounts. Admins can demote or disable each other.
- Nobody can choose a name that someone else has, on joining, inviting or renaming, so anyone can find out that a name is in use. Names are compared by their letters, with any accents, and their digits alone, ignoring case, width and invisible letters, so "AnnLee" clashes with "Ann Lee". An accent counts only on a letter, and ™ and ² count as TM and 2. A name needs a letter or a digit, and can't have a control character. A name that's already saved can be saved again unchanged.
- A disabled hauler's booked loads still count, and can be signed for or canceled. Until they're enabled, they get no mail, even about an earlier decision, and a planner's card says "Hauler disabled" and has no "Propose a date". A proposal is refused with "ann is disabled, and can't answer.", though an earlier one can be taken back. The question about canceling says "ann is disabled and won't be told, so let them know yourself." If they were disabled after it was asked, that's said afterward, until it's dismissed.
- A mail waits for the same person's earlier mail about its load, and for no other. It's only given up on if the relay refuses it, or once it has failed for three days, and the next then goes out. One can arrive twice in a row.

Offers:
- Water is in whole liters. A price is for the whole load, with up to two decimals.
- A load can be dated up to six weeks ahead, counting today. It can be one that would overflow, so that a planner can find it a day, but it can't be larger than the tank.
- A hauler can have 50 offers waiting. To change one, they withdraw it and offer again. They can't offer for a day on which 200 of theirs are waiting or withdrawn.
- An offer expires after its day, unless a later date is proposed, which its hauler can then only agree to or withdraw from.
- A date can only be proposed if the load fits then. A proposal holds no room, and lapses after its own day. A booked load keeps its old date meanwhile.
- A hauler can withdraw a booked load until the end of its day, and the planners are then mailed.
- The Loads search lists a row when each word is somewhere in its day, hauler, size or price as shown, ignoring case and accents. An amount can also be typed without its commas. It doesn't match the status, the rate or a column that's hidden. The totals follow it.

Marks:
- A waiting offer, or a booked load whose day has passed, is marked against its never coming. A shortage then counts on the load's own day, or within the planning window, which is 14 days unless a planner changes it.
- A booked load's move is marked against its keeping its date. "Overflows" comes first. Otherwise the days from the earlier date up to the day before the later one are compared, whatever the window: more shortage is "Causes a shortage", which is only a warning, less is "Prevents a shortage", and the same is "Fits".
- If a shortage is covered while a planner is accepting a load for it, they're told, and can accept again.
- "In the way" is for a waiting offer whose own date overflows, even while another is proposed. It looks at the loads that are booked for today or later and aren't signed for, each on its booked date. A line has a load's size, day, hauler and price. The earliest comes first, then the larger, and then the one that was offered first. With nothing to list, there's no heading.

The pick:
- A pick is kept in its tab until that's reloaded, and holds no room. An offer drops out once it's no longer waiting or its own day has passed, but stays in, on its own date, if it's given a proposal. A planner's "Try" doesn't scroll the screen, and on a phone the summary has a button for the chart. A hauler tries one offer at a time.
- Its summary gives its loads, liters and price, what would still be needed in the window, the first day in the window that would end below the reserve, and what it would add to an overflow. Each amount of water that's needed or spilled comes with its first day.
- "Suggest loads" replaces the pick, and books nothing. It chooses among the offers under "To decide" that are dated within the window, apart from the planner's own, each whole and on its own date. A tie goes the same way each time. If the best set is empty, so is the pick, and it says "No waiting offer would help." It refuses, and the pick stays, if the offers could leave the tank at too many different levels on one day: over 40 million divided by the number of offers, or 266,666 for 150 offers or fewer.
- "Accept all" books each load with its own news and mail. It's refused, with the reason, if an offer has changed or isn't this planner's to accept, or if the pick now covers less shortage than was shown, within the window or on a picked load's own day. The planner can then accept again for the lesser cover. If someone else changes or removes an offer in the pick while it's on the screen, the next press is stopped once, unless the planner has changed the pick since.

The tank:
- "Today" is in the plant's time zone, and is never before the last reading. A zone that would set the date back is refused until today's level has been recorded, and the date then stays until that zone has caught up.
- A reading says which of today's loads are in, which signs for them, and whether the washing is done. Only the rest of the day is then counted. A second reading that day starts with the washing as the first left it, and a planner can clear that. Today's load can also be signed for by itself.
- Between readings, the level is estimated, and loads are accepted against that estimate however old the reading is. Washing that's missed for lack of water isn't made up later.
- A booked load that nobody has signed for is taken to have come on its day, until it's canceled or a later day's reading leaves it out. It then stays booked, as "Late, and not counted". The planner's alert counts all those from earlier days, and "Review" opens the Booked tab, which has them even if they're also under "With haulers". "Sign for" opens the reading form, where ticking one keeps its date and adds nothing to the level that's entered.
- A higher reading, less washing or a smaller tank is saved even if the booked loads would then overflow, and the board warns of it. The tank's size can only be changed on a day when its level has been recorded.
- A new weekly routine starts tomorrow. A single day can be changed from today on, and a new routine doesn't override that.
- The reserve is the water that should be left after each day's washing, and is 0 until a planner changes it. Everyone's chart draws one above 0, but only a suggestion and a pick's summary go by it.

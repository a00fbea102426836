# Notes

## Open questions
None.

## Rules that must always hold
Who may do what:
- A visitor sees nothing but the way to sign in or join.
- A hauler sees the tank's level, each day's washing, each day's total of booked water, and their own offers. They never see another hauler's offer, note or price, or whose load is booked. That goes for mail too, by the role that they have when it's sent.
- Only a hauler makes an offer, in their own name, and only they can withdraw it.
- A planner sees every offer. Only a planner accepts, declines or cancels a load, proposes a date, or confirms a delivery, and never for an offer of their own. So a hauler who is made a planner needs another planner to sign for their load.
- Only a planner changes the tank, its level or the washing plan.
- Only a planner gets a suggestion or books a pick, and a hauler learns nothing of another's offers or prices from either.
- An admin is a planner who also gives out roles.

The water:
- A day's deliveries go into the tank before that day's washing comes out.
- No load is accepted if it would overflow the tank on its day or on any later one. The same goes for moving a booked load. If the tank is already set to overflow, a load is refused only if it would add to what spills.
- Only accepted and delivered loads count toward the level.
- No load is offered, proposed or accepted for a day that has passed.
- Moving a booked load that's due today or later is never marked "Prevents a shortage" or "Fits" if it adds to a shortage between its two dates.
- A load from an earlier day is never signed for without a reading that has it in.
- The reserve is never more than the tank's size.
- A suggested set is allowed, and no allowed set is better. A set is allowed if it adds to no overflow on any day, inside the planning window or after it. The best has the least shortage in the window, then the least below the reserve, added up over the ends of the window's days, then the lowest price, and then the fewest loads.
- A pick is booked whole or not at all, and booking it never adds to an overflow.
- A load is listed as in the way of an offer only if canceling it alone would let the offer be accepted on its own date. The list changes no mark, and nothing about what can be accepted.

The deal:
- A load's date moves only when its hauler agrees, and only to the date that a planner proposed. Agreeing books the load, if it still fits.
- A load is taken whole. Its size, its price and its hauler never change, and no offer is ever erased.
- A booked load is never reopened. Only a booked load is canceled or signed for, and it's never signed for before its day.
- A load that's delivered, declined, withdrawn or canceled stays that way.
- The currency doesn't change once there's an offer.
- No change of settings sets the plant's date back.

What people are told:
- Nobody is mailed a decision about a load after being mailed a later one about it.
- No note or name hides a price or a button, or makes a page scroll sideways. The text itself wraps, or is cut off.
- The page never promises that a disabled hauler will hear of a change, and no date is proposed to one.

## Other rules that a user would notice
- Anyone with an email address can join as a hauler, with no planner's approval and no limit on the number of accounts.
- Water is in whole liters. A price is for the whole load, with up to two decimals.
- "Today" is in the plant's time zone, and is never before the last reading.
- A load can be dated up to six weeks ahead, counting today.
- A hauler can offer a load that would overflow, so that a planner can find it a day, but not one that's larger than the tank.
- A hauler can have 50 offers waiting. To change one, they withdraw it and offer again. They can't offer for a day on which 200 of theirs are waiting or withdrawn.
- An offer expires after its day, unless a later date is proposed, which its hauler can then only agree to or withdraw from. A proposal lapses after its own day.
- A date can only be proposed if the load fits then. A proposal holds no room, and a booked load keeps its old date until the hauler agrees.
- A waiting offer, or a booked load whose day has passed, is marked against its never coming. A shortage then counts within the planning window, which is 14 days unless a planner changes it, or on the load's own day.
- A booked load's move is marked against its keeping its date. "Overflows" comes first. Otherwise the days from the earlier date up to the day before the later one are compared, whatever the planning window: more shortage is "Causes a shortage", less is "Prevents a shortage", and the same is "Fits". The card gives the first day that differs and the total liters. "Causes a shortage" refuses nothing.
- A waiting offer whose own date is marked "Overflows" lists the loads that are "In the way", even while another date is proposed for it. Only a load that's booked for today or later, and isn't signed for, can be in the way. One that has a proposal counts on the date that it's booked for.
- Each line of that list has a load's size, day, hauler and price. The earliest comes first, then the larger, and then the one that was offered first. Three are shown at most, and the rest are counted. With nothing to list, there's no heading.
- A planner's list has everyone's loads. A hauler's has, and counts, only their own.
- If a shortage is covered while a planner is accepting a load for it, they're told, and can accept again.
- The reserve is the water that should be left after each day's washing, and is 0 until a planner changes it. Everyone's chart draws one above 0. Washing still uses that water, and it changes no mark, no "Still needed", and nothing about what can be accepted.
- A planner's pick is the offers that they have "Try" on for. It's kept in that tab until it's reloaded, and holds no room. A hauler tries one offer at a time.
- An offer drops out of the pick once it's no longer waiting, or its own day has passed. One that's given a proposal stays in, on its own date.
- The pick's summary gives its loads, liters and price, what would still be needed in the window and from which day, the first day in the window that would end below the reserve, and what it would add to an overflow and from which day.
- A pick covers the shortage within the planning window, or on a picked load's own day.
- A planner's "Try" leaves the screen where it is, so that they can go on picking. On a phone, the summary has a button for the chart.
- "Suggest loads" replaces the pick, and books nothing. It chooses among the offers under "To decide" that are dated within the window, apart from the planner's own, each whole and on its own date. A tie goes the same way each time. If the best set is empty, the pick is emptied, and it says "No waiting offer would help."
- A search that has too many sets to compare is refused with "There are too many offers to compare.", and the pick stays as it was. README.md gives the limit.
- "Accept all" books each load as an ordinary acceptance, with its own news and mail, and leaves other offers waiting. It books nothing, and says why, if an offer has changed since it was shown or isn't this planner's to accept, if together they would add to an overflow, or if together they now cover less shortage than was shown. In that last case, the planner can accept again.
- If someone else changes or removes an offer in the pick while it's on the screen, the next "Accept all" is stopped once, unless the planner has changed the pick since.
- A hauler can withdraw a booked load until the end of its day, and the planners are then mailed.
- A booked load is taken to have arrived on its day, until a planner cancels it or records a later day's level without it. It then stays booked, and its card says "Late, and not counted".
- Today's load can be signed for by itself. An earlier day's is signed for by ticking it in the reading form, which its "Sign for" button opens. It keeps its date, and adds nothing to the level that's entered.
- The planner's alert counts every booked load from an earlier day, and "Review" opens the Booked tab, which has them all. One that has a proposal is also under "With haulers".
- A reading says which of today's loads are in, which signs for them, and whether the washing is done. Only the rest of the day is then counted. A second reading that day starts with the washing as the first left it, and a planner can clear that if it was a mistake.
- Between readings, the level is estimated, and loads are accepted against that estimate however old the reading is. Washing that's missed for lack of water isn't made up later.
- A higher reading, less washing or a smaller tank is saved even if the booked loads would then overflow, and the board warns of it.
- A new weekly routine starts tomorrow, and leaves single days that were changed as they are. Today can still be changed as a single day.
- The tank's size can only be changed on a day when its level has been recorded.
- A time zone that would set the plant's date back is refused until today's level has been recorded. It's then saved, and the date stays until that zone has caught up.
- Each person's mails about one load go out in the order of the decisions, also across a restart, and none is skipped. Each waits for the one before it, and for no other mail. A mail is given up on if the relay refuses it, or once it has failed for three days, and the next then goes out. One can arrive twice in a row.
- Disabling a hauler declines their waiting offers, and leaves their booked loads, which still count and can be signed for. They get no mail while they're disabled, even about an earlier decision.
- A planner's card for a disabled hauler's load says "Hauler disabled", and has no "Propose a date". A proposal is refused with "ann is disabled, and can't answer.", and an earlier one can still be taken back. Enabling them puts this back as it was.
- Canceling a disabled hauler's load works, and its question says "ann is disabled and won't be told, so let them know yourself." If they were disabled after the question was asked, that's said afterward, and stays until it's dismissed.
- Nobody can choose a name that someone else has, so anyone can find out that a name is in use. That goes for joining, inviting and renaming. A name can't have a control character, such as a line break or one that reverses text.
- Names are compared by their letters, with any accents, and their digits alone, so "AnnLee" clashes with "Ann Lee". Case, width and invisible letters are ignored. An accent counts only on a letter, and a sign that's a form of letters or digits, such as ™ or ², counts as those. A name with nothing left to compare is refused with "A name needs a letter or a digit."
- A saved name stays, and can be saved again unchanged, even if it couldn't be chosen today.
- The Loads search lists a row when each word is somewhere in its day, hauler, size or price as shown, ignoring case and accents. An amount can also be typed without its commas. It doesn't match the status, the rate or a column that's hidden. The totals follow it.

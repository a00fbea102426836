# Water for the Mirrors

A solar plant's delivery board. Haulers offer loads of washing water, and each offer is marked as preventing a shortage, merely fitting, or overflowing the tank. Moving a booked load can also be marked as causing a shortage. An offer that overflows lists the booked loads that are in its way: everyone's for a planner, and only their own for a hauler.

- **Planners** record the tank's level and plan the washing. They try offers on the chart, and accept one, decline it or propose another date. "Suggest loads" picks the cheapest set that best covers the washing and the plant's reserve, and "Accept all" books a pick together. They sign for a load when it arrives, and for an earlier day's load as they record the level.
- **Haulers** see which days have room, offer loads at their own prices, and answer proposals. They hear of the plant's decisions by mail, in order for each load. A disabled hauler gets none, and the planner is told so.
- Both have a list of each month's loads, with totals and a search.

## Starting it

    ADMIN_EMAIL=you@example.com ADMIN_PASSWORD=choose-a-password stet run --watch

Open the address that it prints, sign in, and set up the plant. Anyone else who joins is a hauler, and `stet run` prints the code that it would mail them. An admin makes planners on the People screen, and admins can demote or disable each other. With no settings the server still starts, but nobody can set up the plant.

`stet test` runs the tests, and `stet prove` the proofs. Run `stet accept` after changing a saved type. The tests and `--watch` need Node 22.15 or later, and the tests of layout need Chromium.

## Telling haulers apart

Planners know haulers by name, so nobody can choose a name that has the same letters, accents and digits as another's. A look-alike letter still makes another name: "Desert Water" with a Cyrillic "а" is accepted. The People screen has each person's email address.

## How many offers a suggestion can compare

Any 150 offers with a tank of up to 250,000 L, and any 18 offers with any tank. The largest of those take about a second, and test/largest_search.mjs holds the built server to five.

Beyond that, it depends on how many different levels the offers could leave the tank at on one day. The limit is 40 million divided by the number of offers, and 266,666 for 150 offers or fewer. So round amounts go much further. If the level, the loads and the washing are in whole hundreds of liters, 1,000 offers can be compared for a tank of 3 million. Past the limit, the planner is told "There are too many offers to compare." It never guesses.

"Accept all" has no limit of its own, but slows with the square of the pick. It took 0.6 s for 1,000 loads and 5 s for 3,000. The server stops a request after 10 s of work, and nothing is then booked.

## What's proved, and what's only tested

"Proved" means that a rule holds for every input. The proofs cover the arithmetic, what the server saves, and part of what it sends. **What the screens show is only tested.** That includes giving each card, calendar day and chart its own figures and mark.

Below, "the window" is the days that the plant plans ahead, which is 14 unless a planner changes it.

Proved about levels and marks (share/forecast.stet and share/verdict.stet):
- Each day's deliveries go in before its washing comes out, and every liter is accounted for.
- A load is marked "Overflows" exactly when it would add to what spills on some day. No other load makes a day spill that otherwise wouldn't.
- An offer that doesn't overflow is marked "Prevents a shortage" exactly when it lessens one within the window or on its own day, compared with its never coming.
- An offer's mark gives the first day that it spills or helps on, and all the liters that it spills or covers. That's never a day before it comes, or more than it brings.
- Moving a booked load is marked "Overflows" just as an offer would be. Otherwise it's compared with keeping its date: more shortage is "Causes a shortage", and less is "Prevents a shortage". The mark gives the first day that differs, and the whole difference. Only the days from the earlier date up to the day before the later one are compared.
- A day's room is exactly the largest load that wouldn't overflow.

Proved about booking (against src/records.stet, which says what the saved data means):
- The coming days are worked out from just the last reading, the washing plan, and the booked and delivered loads. No such load is too far ahead to count.
- No load is booked or moved so that more spills, on any day, than if it never came. Saving a decision, a move or a withdrawal never adds to what was already set to spill.
- If a load is booked for today or later, and its proposed date adds to a shortage between the two dates, its card never says "Prevents a shortage" or "Fits".
- The check for room passes every load that fits and is dated in the next six weeks.

Proved about a suggestion and a pick (src/search.stet, src/picking.stet and share/pick.stet):
- The search returns the best set of the offers that it's given, unless it refuses them as too many. That set adds to no overflow on any day. No other such set is better: by shortage, then the reserve, then price, and then the number of loads.
- The search never refuses 18 offers or fewer, or up to 150 with a tank of up to 250,000 L.
- Each offer that it considers is waiting, has no proposal, is dated within the window, and isn't the planner's own.
- Four things about a pick are worked out exactly: the shortage that it covers, what's still needed and from when, the first day below the reserve, and what it adds to an overflow and from when.
- When "Accept all" succeeds, the whole pick is booked, no other offer is touched, and no more spills on any day than was already set to. Each offer that it books was waiting, and is booked by a planner who isn't its hauler.
- Only tested: that the search is given the plant's coming days and every such offer, with the right day, size and price, and that the planner gets the set that it found. So are its speed, that only a planner can ask for it, and a pick's totals of liters and price.
- Also only tested: that "Accept all" refuses a pick that has changed or covers less, and that a refusal or a crash never leaves part of one booked.

Proved about the loads that are "In the way" (src/board.stet and src/obstacles.stet):
- A load is listed only if it's booked for today or later, isn't signed for, and canceling it alone would leave room for the offer on its own date. If it's canceled and nothing else changes, the offer passes the check for room.
- A card whose own date is marked "Overflows" lists three such loads, or as many as there are, and counts the rest. Any other card lists none.
- Only the loads on that person's board are listed or counted, so a hauler's list has just their own.
- Only tested: that no load is listed twice, which three come first, and the size, day, name and price on each line. test/largest_board.mjs runs 1,000 overflowing offers beside 1,000 booked loads.

Proved about every change that's saved, and checked again on each save (src/state.stet):
- Only its hauler moves a load's date, and only to the date that was proposed, which books it. That's the one way for a hauler to book a load.
- Only a hauler makes an offer, and only they can withdraw it. Only a planner decides on one or proposes a date, and never for their own.
- No date is proposed to a hauler who is disabled.
- No load is offered, proposed or booked for a day that has passed. An expired offer isn't changed, and a booked load isn't withdrawn after its day.
- A booked load isn't reopened or declined. Only a booked load is canceled or signed for, and it isn't signed for before its day.
- A load from an earlier day is signed for only with a reading of today's that names it.
- A load's size, price and hauler never change, and no offer is erased. One that's delivered, declined, withdrawn or canceled stays so.
- Only a planner changes the tank or the washing, and the currency doesn't change once there's an offer.
- No change sets the plant's date back.
- Only a planner sets someone else's name, and a hauler can't offer for a day on which 200 of theirs are waiting or withdrawn.
- A new reading is always today's, and the tank's size only changes on a day that has a reading.
- A past day's washing doesn't change, and a change to the weekly routine starts after today.

Proved about what a hauler can see (src/privacy.stet and src/access.stet):
- Their board, their month's list and their news have only their own offers.
- Changing another hauler's saved price or note makes no difference to their board, list or news.
- The check before acting on an offer refuses another hauler's just as if it didn't exist, even if they guess its price.
- A saved price is opened only for its hauler or a planner.
- The line about a load, in the news or in a mail, is written only for its hauler or a planner.
- Only tested: that every action makes that check, that no copy of a price or a note reaches another hauler in some other way, and that each mail goes to the right address. So is that a hauler can't tell whose load is booked, how many of another's loads are in their way, or whether another has an offer waiting.
- Not hidden: a hauler sees each day's total of booked water, and so the size of a load that has a day to itself. Nothing covers what they could learn from how long a reply takes.

Where the proofs stop:
- They're about the level that's worked out from what planners enter. If the real tank is fuller, it can still overflow.
- A higher reading, less washing or a smaller tank can make loads overflow that are already booked. The board's warning of that is only tested.
- A late load holds no room until it's moved or signed for. Once a later day's reading has left it out, other loads can be accepted in its place, and it may not fit when it comes.
- "Passed" and "expired" go by the plant's date at that moment, which follows the server's clock.
- They trust Stet's libraries to keep the data, to say who is signed in and with what role, and to give the date in a time zone. They say nothing of a request that crashes, or of data that another release saved.

One rule is checked on every save, and isn't proved: that a reading includes just those of its day's loads that are signed for.

Everything else is only tested. That includes:
- that a level, an amount or a date is saved as it was entered, and that a decision is refused if the offer has changed since it was shown
- that nothing is missing from a board or a list, and that a fair request isn't refused for some other reason
- that visitors and haulers are kept from a planner's screens
- the month's totals and search, and that names are told apart
- the mail, and that each person's mails about a load go out in order through outages and crashes (src/mail_order.tests). That's the order in which the relay takes them, and a mail system may still deliver them in another.
- that a planner is told when a hauler is disabled, and is never promised that they'll hear (src/disabled_haulers.tests)
- that no note or name hides a price or a button, with seven kinds of text on three sizes of screen (src/long_text.tests)

The server is also tested against a plain model of the tank, over random runs of readings, washing plans, new sizes and time zones, and loads that are booked, moved, canceled, withdrawn or signed for (src/plant_days.tests). That includes the loads in the way of each waiting offer. Its suggestions are compared with trying every set (src/search.tests and src/suggestions.tests).

## Reading the code

Start with share/forecast.stet and share/verdict.stet, which the server and the page both use. In src/, state.stet has the data and its rules, offer.stet an offer's stages, access.stet who may see what, obstacles.stet which loads are in an offer's way, search.stet how the best set is found, and load_mail.stet how mail is kept in order. records.stet, privacy.stet and the folders called proofs/ are only for the prover. The screens are in site/src/. NOTES.md has the rules in a user's words.

The page uses Stet's look, data table, dialogs, tabs, menus, toasts, tooltips, combobox and icons. The chart and the marked calendar are drawn by hand, since there's no part for either. The pick's summary isn't a sheet from widgets/dialog, since the offers behind it have to stay in use. The news has plain timestamps and not widgets/relative_time, since it's a record of when things were agreed.

## Putting it online
Stet's pages are experimental, and `stet doc KNOWN.pages` lists their known bugs.

For a hosting service, run `stet release --verify --target x86_64-linux-gnu` and then `stet deploy docker`, which adds a Dockerfile and out/backup. Ship everything in out/, and give it these settings. `stet doc DEPLOY BACKUPS` has the rest.
- HOST=0.0.0.0 serves other machines, and PORT is 8080 by default. HOSTS lists the names that people call it by, separated by commas, such as notes.example.com or a router's nas.lan or nas.fritz.box. The server refuses any other, apart from an address or a local name such as localhost.
- STET_BEHIND_PROXY=https says that a proxy in front of it handles TLS. With no proxy, as on a local network, set it to `none`. Passwords and cookies then travel unencrypted.
- DATA is the folder that it saves in, which has to be on a disk that lasts. After the first start, set DATA_THERE=1, so that it won't start empty if that disk is missing. Back it up with `out/backup --from FOLDER --to NEW_FOLDER`, and never with cp.
- ADMIN_EMAIL and ADMIN_PASSWORD add an admin. Use an address that's yours, since its mail can reset the password. If no admin can sign in, a new address adds another.
- SMTP is the mail relay's HOST:PORT, and SMTP_LOGIN is user:password@HOST if it needs a login. MAIL_FROM is the sender's address, and SITE_URL is where a mail's links lead.

# Water for the Mirrors

A solar plant's delivery board. Haulers offer loads of washing water, and each offer is marked as preventing a shortage, merely fitting, or overflowing the tank. Moving a booked load can also be marked as causing a shortage. An offer that overflows lists the booked loads that are in its way: everyone's for a planner, and only their own for a hauler.

- **Planners** record the tank's level and plan the washing. They try offers on the chart, and accept one, decline it or propose another date. "Suggest loads" picks the cheapest set that best covers the washing and the plant's reserve, and "Accept all" books a pick together. They sign for a load when it arrives, and for an earlier day's load as they record the level.
- **Haulers** see which days have room, offer loads at their own prices, and answer proposals. They hear of the plant's decisions by mail.
- Both have a list of each month's loads, with totals.

## Starting it

    ADMIN_EMAIL=you@example.com ADMIN_PASSWORD=choose-a-password stet run --watch

Open the address that it prints, sign in, and set up the plant. Anyone else who joins is a hauler, and `stet run` prints the code that it would mail them. An admin makes planners on the People screen, and admins can demote or disable each other. With no settings the server still starts, but nobody can set up the plant.

`stet test` runs the tests, and `stet prove` the proofs. Run `stet accept` after changing a saved type. The tests and `--watch` need Node 22.15 or later, and the tests of layout need Chromium.

## How many offers a suggestion can compare

Any 150 offers with a tank of up to 250,000 L, and any 18 offers with any tank. The largest of those take about a second, and test/largest_search.mjs holds the built server to five.

Beyond that, it depends on how many different levels the offers could leave the tank at on one day. The limit is 40 million divided by the number of offers, and 266,666 for 150 offers or fewer. So round amounts go much further. If the level, the loads and the washing are in whole hundreds of liters, 1,000 offers can be compared for a tank of 3 million. Past the limit, the planner is told "There are too many offers to compare." It never guesses.

"Accept all" has no limit of its own, but slows with the square of the pick. It took 0.6 s for 1,000 loads and 5 s for 3,000. The server stops a request after 10 s of work, and nothing is then booked.

## What's proved, and what's only tested

Proved for any tank, deliveries and washing (share/forecast.stet and share/verdict.stet):
- Each day's level has that day's deliveries in before its washing comes out, and every liter is accounted for.
- A load is marked as overflowing exactly when it would add to what spills on some day. Any other load never takes a day that was within the brim over it.
- An offer that fits is marked as preventing a shortage exactly when it lessens one within the planning window or on its own day. That's compared with its never coming.
- The day that comes with an offer's mark is the first that the load spills or helps on, and the liters are all that it spills, or all that it covers within the window and on its own day. That's never a day before the load comes, or more than it brings.
- A booked load's move overflows just as an offer would. One that doesn't is marked as causing a shortage exactly when it adds to one, and as preventing one exactly when it lessens one. That's compared with its keeping its date, from the earlier date up to the day before the later one, and says nothing of the days after those. The day is the first of them that differs, and the liters are the whole difference.
- A day's room is exactly the largest load that wouldn't overflow.

Proved about a pick and a suggestion (share/pick.stet, src/search.stet and src/picking.stet):
- Of the offers that it's given, the search returns a set that adds to no overflow on any day, and no other such set is better: by shortage, then the reserve, then price, and then the number of loads. It never refuses within the two limits above. How long it takes is only tested.
- Each offer that it's given is waiting, has no proposal, is dated within the window, and isn't the planner's own. That none is left out, that each comes with its own price, and that the set is the one that reaches the screen, are only tested.
- What a pick covers, what's still needed, the first day below the reserve, and what it adds to an overflow are worked out exactly, with their first days. Its totals of liters and price, and the wording, are only tested.
- When "Accept all" succeeds, every offer in the pick is booked, no other is touched, and no more spills on any day than was already set to. Each offer that it books was waiting, and the caller is a planner and not its hauler. That a refusal saves nothing is the store's word, and is tested with crashes and races. The refusals for a changed offer and for less cover are only tested, and so is that only a planner gets a suggestion.

Proved about the water, by what src/records.stet says that the saved rows mean:
- The coming days are worked out from just the last reading, the routines, the single days, and the accepted and delivered loads. No such load is too far ahead to count.
- No mutation books or moves a load so that more spills, on any day, than if it never came. And `history.save`, which saves each decision, move and withdrawal, never adds to what was already set to spill.
- No card marks the move of a load that's booked for today or later as preventing a shortage or as fitting, if it adds to a shortage between its two dates. That the calendar marks each day in the same way is only tested.
- The check for room refuses no load that fits and is dated in the next six weeks.

Proved about the loads that are in the way (src/board.stet and src/obstacles.stet):
- A load is only listed if it's booked for today or later, isn't signed for, and canceling it alone would leave room for the offer on its own date. If it's then canceled, the check for room passes that offer.
- A card whose own date overflows lists three such loads from that person's board, or as many as there are, and counts the rest. Any other card lists none. So a hauler's list names and counts only their own loads.
- Only tested: that no booked load is missing from the board, that none is listed twice, which three come first, and the size, day, name and price on each line. test/largest_board.mjs runs 1,000 overflowing offers beside 1,000 booked loads.

Proved for every mutation (src/state.stet), and checked again on every save:
- A load's date only moves by its hauler's hand, and only to the date that was proposed, which books it.
- Only a hauler makes or withdraws their offer. Only a planner decides one or proposes a date, and never for their own. The one way for a hauler to book a load is to take the proposed date.
- No load is offered, proposed or booked for a day that has passed. An expired offer isn't changed, and a booked load isn't withdrawn after its day.
- A booked load isn't reopened or declined. Only a booked load is canceled or signed for, and it isn't signed for before its day.
- A load from an earlier day is only signed for in a save whose reading is today's and names that load. That the level is kept as it was entered is only tested.
- A load's size, price and hauler never change, no offer is erased, and one that's delivered, declined, withdrawn or canceled stays so.
- Only a planner changes the tank or the washing, and the currency doesn't change once there's an offer.
- No change sets the plant's date back.
- A new reading is today's, a new size needs today's reading, and no single day is set or removed once it has passed. After the plant's first routine, none is set or removed that starts today or earlier.

Proved about what a hauler is sent (src/privacy.stet, src/access.stet, and the queries' own claims):
- Their board and their month's list have only their own offers, and the events that are picked for their news are only about those. The lookup that mutations use refuses another's offer just as if it didn't exist.
- Changing another hauler's price or note makes no difference to their board, list or news, or to the lookup that compares a price that they send with the saved one.
- An event is only put into words, in the news or in a mail, for its hauler or a planner. That the mail is addressed to that person is only tested.
- The compiler checks that one function alone opens a saved price, and that's proved to do so only for its hauler or a planner.

Where the proofs stop:
- They're about the level that's worked out from what planners enter. If the real tank is fuller, it can still overflow.
- A late load holds no room until it's moved or signed for. Once a later day's reading has left it out, other loads can be accepted in its place, and it may not fit when it comes.
- "Passed" and "expired" go by the plant's date at that moment, which follows the server's clock.
- They take the word of Stet's libraries for the store, for who is signed in and with what role, and for the date in a time zone. They say nothing of a call that panics, or of rows that another release saved.
- That a reading has in it just those of its own day's loads that are signed for is checked on every save, and isn't proved. The same goes for who may set a name, and for the limit on a hauler's offers for one day.
- That a mutation saves the amount or the date that was sent is only tested.
- The proof about prices covers the queries that privacy.stet lists, and a mutation only as far as its lookup of offers. The rest is tested, by comparing all that a hauler is sent in two worlds. Such tests also show that they can't tell whose load is booked, how many of another's loads are in their way, or whether another has an offer waiting. Another checks who is mailed for each step, and that no mail has the price or the note. Nothing covers how long a reply takes.

The server is also tested against a plain model of the tank, over random runs of readings, routines, single days, new sizes and time zones, and loads that are booked, moved, canceled, withdrawn or signed for (src/plant_days.tests). That includes the loads in the way of each waiting offer. Its suggestions are tested against that model's trying every set (src/search.tests and src/suggestions.tests).

Everything else is only tested. That includes the page and its chart, that a card or a day in the calendar is given its own mark, wording and room, the totals, the mail, that names are told apart, that nothing is missing from a board or a list, that visitors and haulers are kept from a planner's screens, and that a fair request isn't refused for some other reason.

## Reading the code

Start with share/forecast.stet and share/verdict.stet, which the server and the page both use. In src/, state.stet has the data and its rules, offer.stet an offer's stages, access.stet who may see what, obstacles.stet which loads are in an offer's way, and search.stet how the best set is found. records.stet, privacy.stet and the folders called proofs/ are only for the prover. The screens are in site/src/. NOTES.md has the rules in a user's words.

The page uses Stet's look, data table, dialogs, tabs, menus, toasts, tooltips, combobox and icons. The chart and the marked calendar are drawn by hand, since there's no part for either. The pick's summary isn't a sheet from widgets/dialog, since the offers behind it have to stay in use. The news has plain timestamps and not widgets/relative_time, since it's a record of when things were agreed.

## Putting it online
Stet's pages are experimental, and `stet doc KNOWN.pages` lists their known bugs.

For a hosting service, run `stet release --verify --target x86_64-linux-gnu` and then `stet deploy docker`, which adds a Dockerfile and out/backup. Ship everything in out/, and give it these settings. `stet doc DEPLOY BACKUPS` has the rest.
- HOST=0.0.0.0 serves other machines, and PORT is 8080 by default. HOSTS lists the names that people call it by, separated by commas, such as notes.example.com or a router's nas.lan or nas.fritz.box. The server refuses any other, apart from an address or a local name such as localhost.
- STET_BEHIND_PROXY=https says that a proxy in front of it handles TLS. With no proxy, as on a local network, set it to `none`. Passwords and cookies then travel unencrypted.
- DATA is the folder that it saves in, which has to be on a disk that lasts. After the first start, set DATA_THERE=1, so that it won't start empty if that disk is missing. Back it up with `out/backup --from FOLDER --to NEW_FOLDER`, and never with cp.
- ADMIN_EMAIL and ADMIN_PASSWORD add an admin. Use an address that's yours, since its mail can reset the password. If no admin can sign in, a new address adds another.
- SMTP is the mail relay's HOST:PORT, and SMTP_LOGIN is user:password@HOST if it needs a login. MAIL_FROM is the sender's address, and SITE_URL is where a mail's links lead.

# Water for the Mirrors

This is a delivery board for a desert solar plant, which washes its mirrors with water from one tank. Local haulers offer whole loads of water, on their own dates and at their own prices. The board charts the tank's coming days, and marks each offer as preventing a shortage, merely fitting, or overflowing the tank.

- **Planners** record the tank's level and plan the washing. They accept an offer, decline it or propose another date, and they sign for each load when it arrives. They can also try several offers on the chart, which makes a *pick*. "Suggest loads" finds the best pick, and "Accept all" books it.
- **Haulers** see which days have room, offer loads and answer proposals. They hear of the plant's decisions by mail.
- Both can search a month's loads, and see what they come to.

## Trying it

Start the server from this folder. It saves its data in data/, and this example needs that to be new.

    ADMIN_EMAIL=you@example.com ADMIN_PASSWORD=choose-a-password stet run

1. **Set up the plant.** Open http://127.0.0.1:8080, and sign in with that address and password. Give the plant any name, a tank size of 100000, washing water per day of 10000, and a level now of 45000. Leave the rest, and press "Open the board". It says that the plant runs short "In 4 days", and that 95,000 L is still needed.
2. **Join as a hauler.** Open the same address in a private window, and press "Create an account". Enter ann@example.com, the name Ann and an uncommon password of at least 8 characters, and press "Join". The server prints the code that it would have mailed, under "Your code to join". Enter that, and press "Join" again.
3. **Offer a load.** As Ann, press "Offer a load". Enter a size of 30000 and a price of 210, choose the day that's three days after today, and press "Send offer". Its card is marked "Prevents a shortage", and says that it covers 30,000 L, at $7.00 per 1,000 L.
4. **Offer one that's too large.** Offer 70000 for tomorrow, at 400. That one is marked "Overflows", and spills 5,000 L.
5. **Accept the first.** In the planner's window, press "Accept" on the 30,000 L. The plant now runs short "In 7 days", and 65,000 L is still needed. The other load would now spill 15,000 L, and has no "Accept".
6. **Move the second.** Press "Propose a date" on it, choose the day that's a week after today, and press "Send proposal". Ann's card shows that it would then cover 65,000 L. As Ann, press the button that begins "Agree to". The load is booked, the plant runs short "In 14 days", and 0 L is still needed for the next 14 days.

An admin makes more planners on the People screen. Without those two settings a new server still starts, but nobody can set up the plant.

## What's proved

A rule that's proved holds for every input. The proofs cover the arithmetic, what the server saves, and part of what it sends. They trust the server's clock, and Stet's libraries to keep the data, to say who is signed in, and to give the date in a time zone. They say nothing of a request that crashes, or of data that another release saved.

These are the brief's rules:
- **Deliveries count before each day's washing.** The coming days follow from just the last reading, the washing plan, and the booked and delivered loads.
- **No load is booked or moved if it would overflow the tank** on its day or on any later one, which means that more would spill than if it never came. The check for room passes every load in the next six weeks that fits.
- **Each mark is worked out exactly,** and so are the first day and the liters that go with it, and each day's room. That includes the mark for moving a booked load, which never calls a move helpful or harmless if it adds to a shortage and the load isn't yet late.
- **A date moves only when its hauler agrees,** and only to the date that a planner proposed.
- **Haulers see only their own prices** on the board, in the month's list and in the news. Those have only their own offers, and another hauler's saved price or note makes no difference to them. The check before acting on an offer treats another hauler's as if it didn't exist.

These are proved too:
- Every saved change keeps the rules that are listed in src/state.stet, apart from the one on readings that's named below. They say who may change what, that a load's terms are fixed and its stages come in order, that nothing is offered or booked for a past day, and that no date is proposed to a disabled hauler.
- The search behind "Suggest loads" returns the best set of the offers that it's given, unless it refuses them as too many. The shortage that a pick covers or leaves, its first day below the reserve, and its overflow are exact.
- When "Accept all" succeeds, it has booked the whole pick, touched no other offer, and added to no overflow.
- A load is listed as "In the way" only if it's on that person's own board, and canceling it alone would make room. A card whose own date overflows lists three such loads, or as many as there are, and counts the rest.

## What's only tested

Everything else is only tested, and that includes **all that the screens show**, such as giving each card, calendar day and chart its own figures and mark. These gaps matter most:
- It's tested that amounts and dates are saved as they were entered, that a decision is refused if its offer has changed, and that nothing is missing from a board or a list.
- It's tested that every action checks who is asking, that a planner's screens are closed to others, and that no copy of a price or a note reaches another hauler in some other way. So is that a hauler can't tell whose load is booked, or whether another has an offer waiting.
- It's tested that the search is given the right offers and days, and that the planner gets the set that it found. So is that "Accept all" refuses a pick that has changed, and never leaves part of one booked.
- A pick's liters and price, the lines and the order of "In the way", the overflow warning, and the month's totals and search are tested.
- So are the mail's recipients and order, how names are compared, the warnings about a disabled hauler, and the layout of long names and notes.
- One rule is also checked on every save: a reading has just those of its day's loads that are signed for.

The tests compare the server with a plain model of the tank over random runs of changes, and compare its suggestions with trying every set.

## Limits

- The level is worked out from what planners enter. If the real tank is fuller, it can still overflow.
- The warning that booked loads will overflow gives only the first day's spill. A move that would lessen that overflow, but not end it, is refused.
- A late load loses its room once a later day's reading leaves it out, and its hauler isn't told that it may no longer fit. Before that reading the board still counts it, but its mark doesn't, so moving it can look helpful and yet bring a shortage closer.
- "Suggest loads" can compare any 18 offers, or 150 with a tank of up to 250,000 L, and many more in round amounts. Past its limit it says "There are too many offers to compare." So with a larger tank, any hauler can turn it off by making 19 offers in odd sizes.
- "Accept all" gives no warning if the screen already shows that a colleague has covered the same shortage. It takes about 5 s for 3,000 loads, and books nothing if it takes over 10 s.
- A new offer can slide under the pointer just before a click on "Accept", and be booked in another's place.
- "Keep mine" on the usual week undoes a colleague's change to any other day of it.
- "Disable" asks nothing first. It declines the hauler's waiting offers for good, and no mail tells them so.
- A time zone that puts the date forward can't be undone. Today's offers expire, and going back takes a reading, which is dated tomorrow.
- Two people can seem to have one name. A look-alike letter, such as a Cyrillic "а", makes another name, and each admin that ADMIN_EMAIL adds is named "Admin". The People screen has their addresses.
- A hauler sees each day's total of booked water, and so the size of a load that has a day to itself. Nothing hides how long a reply takes.
- Mail is kept in order only as far as the relay.

## Working on it

`stet test` runs the tests, and `stet prove` runs the proofs. `stet run --watch` serves the app as you edit it. The tests and `--watch` need Node 22.15 or later, and the tests of layout need Chromium. Run `stet accept` after changing a saved type.

Start reading at share/forecast.stet and share/verdict.stet, which the server and the page both use. The server is in src/, where state.stet has the data and its rules, offer.stet has an offer's stages, and access.stet says who may see what. The screens are in site/src/, and the tests' shared helpers are in src/helpers/. Only the prover needs records.stet, privacy.stet and the folders called proofs/. NOTES.md has the rules in a user's words, and AGENTS.md says what to keep in step when you change something.

The page uses Stet's look, data table, dialogs, tabs, menus, toasts, tooltips, combobox and icons. The chart and the marked calendar are drawn by hand, since there's no part for either. The pick's summary isn't a sheet from widgets/dialog, since the offers behind it have to stay in use. The news has plain timestamps and not widgets/relative_time, since it's a record of when things were agreed.

## Putting it online
Stet's pages are experimental, and `stet doc KNOWN.pages` lists their known bugs.

For a hosting service, run `stet release --verify --target x86_64-linux-gnu` and then `stet deploy docker`, which adds a Dockerfile and out/backup. Ship everything in out/, and give it these settings. `stet doc DEPLOY BACKUPS` has the rest.
- HOST=0.0.0.0 serves other machines, and PORT is 8080 by default. HOSTS lists the names that people call it by, separated by commas, such as notes.example.com or a router's nas.lan or nas.fritz.box. The server refuses any other, apart from an address or a local name such as localhost.
- STET_BEHIND_PROXY=https says that a proxy in front of it handles TLS. With no proxy, as on a local network, set it to `none`. Passwords and cookies then travel unencrypted.
- DATA is the folder that it saves in, which has to be on a disk that lasts. After the first start, set DATA_THERE=1, so that it won't start empty if that disk is missing. Back it up with `out/backup --from FOLDER --to NEW_FOLDER`, and never with cp.
- ADMIN_EMAIL and ADMIN_PASSWORD add an admin. Use an address that's yours, since its mail can reset the password. If no admin can sign in, a new address adds another.
- SMTP is the mail relay's HOST:PORT, and SMTP_LOGIN is user:password@HOST if it needs a login. MAIL_FROM is the sender's address, and SITE_URL is where a mail's links lead.

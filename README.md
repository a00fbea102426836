# Water for the Mirrors

A solar plant's delivery board. Haulers offer loads of washing water, and each offer is marked as preventing a shortage, merely fitting, or overflowing the tank.

- **Planners** record the tank's level and plan the washing. They try an offer on the chart, and accept it, decline it or propose another date. They sign for a load when it arrives.
- **Haulers** see which days have room, offer loads at their own prices, and answer proposals. They hear of the plant's decisions by mail.
- Both have a list of each month's loads, with totals.

## Starting it

    ADMIN_EMAIL=you@example.com ADMIN_PASSWORD=choose-a-password stet run --watch

Open the address that it prints, sign in, and set up the plant. Anyone else who joins is a hauler, and `stet run` prints the code that it would mail them. An admin makes planners on the People screen, and admins can demote or disable each other. With no settings the server still starts, but nobody can set up the plant.

`stet test` runs the tests, and `stet prove` the proofs. Run `stet accept` after changing a saved type. The tests and `--watch` need Node 22.15 or later.

## What's proved, and what's only tested

Proved for any tank, deliveries and washing (share/forecast.stet and share/verdict.stet):
- Each day's level has that day's deliveries in before its washing comes out, and every liter is accounted for.
- A load is marked as overflowing exactly when it would add to what spills on some day. Any other load never takes a day that was within the brim over it.
- A load that fits is marked as preventing a shortage exactly when it lessens one within the planning window or on its own day.

Proved for every mutation (src/state.stet):
- A load's date only moves by its hauler's hand, and only to the date that was proposed.
- Only a hauler makes or withdraws their offer. Only a planner decides one or proposes a date, and never for their own. The one way for a hauler to book a load is to take the proposed date.
- A load's size, price and hauler never change, and one that's delivered, declined, withdrawn or canceled stays so.
- Only a planner changes the tank or the washing, and the currency doesn't change once there's an offer.

Checked on every save, but not proved: no load is booked or moved to where it would overflow, or to a day that has passed. Gathering the reading, the washing and the booked loads for that check is only tested, in part against a plain model.

Prices are private rows. The compiler checks that one function alone opens them, and it's proved to do so only for their hauler or a planner. That no reply gives a price away otherwise is tested, by comparing all that another hauler is sent in two worlds.

Everything else is only tested. That includes the page and its chart, the liters and days quoted beside a mark, the calendar's room, the totals, the mail, and that a fair request isn't refused.

## Reading the code

Start with share/forecast.stet and share/verdict.stet, which the server and the page both use. In src/, state.stet has the data and its rules, offer.stet an offer's stages, and access.stet who may see what. The screens are in site/src/. NOTES.md has the rules in a user's words.

The page uses Stet's look, data table, dialogs, tabs, menus, toasts, tooltips, combobox and icons. The chart and the marked calendar are drawn by hand, since there's no part for either. The news has plain timestamps and not widgets/relative_time, since it's a record of when things were agreed.

## Putting it online
Stet's pages are experimental, and `stet doc KNOWN.pages` lists their known bugs.

For a hosting service, run `stet release --verify --target x86_64-linux-gnu` and then `stet deploy docker`, which adds a Dockerfile and out/backup. Ship everything in out/, and give it these settings. `stet doc DEPLOY BACKUPS` has the rest.
- HOST=0.0.0.0 serves other machines, and PORT is 8080 by default. HOSTS lists the names that people call it by, separated by commas, such as notes.example.com or a router's nas.lan or nas.fritz.box. The server refuses any other, apart from an address or a local name such as localhost.
- STET_BEHIND_PROXY=https says that a proxy in front of it handles TLS. With no proxy, as on a local network, set it to `none`. Passwords and cookies then travel unencrypted.
- DATA is the folder that it saves in, which has to be on a disk that lasts. After the first start, set DATA_THERE=1, so that it won't start empty if that disk is missing. Back it up with `out/backup --from FOLDER --to NEW_FOLDER`, and never with cp.
- ADMIN_EMAIL and ADMIN_PASSWORD add an admin. Use an address that's yours, since its mail can reset the password. If no admin can sign in, a new address adds another.
- SMTP is the mail relay's HOST:PORT, and SMTP_LOGIN is user:password@HOST if it needs a login. MAIL_FROM is the sender's address, and SITE_URL is where a mail's links lead.

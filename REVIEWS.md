# Reviews

## 2027-01-09, of 920de30

One bug, in names. I found no wrong level, mark, booking or total, and no leak of a price.

### What I tried
- **The built server:** a visitor's and another hauler's calls on an offer and on a planner's data, a repeated call, 30 acceptances at once, a kill and a restart, invitations that clash with accounts, and the edges of dates, sizes, prices and notes.
- **The page in Chromium,** against a model of my own, on 12 drawn plants with tanks from 7 L to a billion, some already set to overflow. The calendar's marks and room, moves, picks, the chart's figures, suggestions and the loads in the way all agreed.
- **Also in Chromium:** numbers typed the American and the German way, the month's sorting, filters and totals, a phone's calendar, and suggesting and booking among 1,000 offers, where each step took under a second.
- **Scenes:** forms left open over midnight or while someone else changes the load, late loads, a time zone put forward and back, a disabled hauler, and 400 days with no reading.
- **Not tried:** a real mail relay, backups, and data that an earlier release saved.

### Bugs
**1. A hauler can take another's name by adding an invisible character.**
- Input: one hauler is "Desert Water". Another joins as, or renames themselves to, "Desert Water" followed by U+FFFC. U+FFF9 and U+2800 do the same.
- Right answer: "Someone else has that name.", as it says for U+200B. NOTES.md says that invisible characters don't make it another name, and a card shows nothing else of whose offer it is.
- What it did: it saved the name. In Chromium, both haulers' cards read "Desert Water", with nothing to tell them apart. So do their rows under Loads, where the Hauler filter has "Desert Water" twice.
- A name that's just U+200E is saved too, though a blank one is refused. That hauler's card shows no name.

### For the owner to decide
README.md, NOTES.md or a claim allows each of these, but it could hurt someone. Unless it says otherwise, each starts on Mon 1 Mar with a 100,000 L tank that holds 45,000 L, and 10,000 L washed daily.

1. **"Accept all" can buy water that's no longer needed, with no warning.** Wash 4,000 L daily, with offers of 20,000 L for each of Mon 8 and Tue 9 Mar. "Suggest loads" picks the cheaper, and a colleague accepts the other. The card changes to "Fits", but the summary stays word for word the same, since it never shows what the pick covers. "Accept all", a second later, books it. The refusal for less cover only comes if the screen hasn't caught up yet.
2. **Any hauler can turn "Suggest loads" off for a large tank.** With a 500,000 L tank that holds 100,000 L, one account offers 1, 2, 4 … 262,144 L for today, at a billion each. Those 19 offers get the planner "There are too many offers to compare.", where one fair offer was suggested before. So did 30 ordinary offers of 10,000 to 35,000 L, in odd liters, for a tank of a million.
3. **A late load loses its room, and its hauler isn't told so.** Book 50,000 L for Monday. On Tuesday, record 35,000 L without it, and accept 60,000 L for that day. Only 5,000 L of the late load would now fit. Its hauler's card says just "Late, and not counted".
4. **Moving yesterday's unsigned load looks helpful, while the board gets worse.** Book 50,000 L for Monday, and propose Mon 8 Mar. On Tuesday, with no reading, the card says "Prevents a shortage". Once the hauler agrees, "Runs short" goes from Wed 10 to Fri 5 Mar, since the board had counted the load and the mark hadn't.
5. **The overflow warning gives only the first day's spill.** Book 30,000 L for Tue 2 and 40,000 L for Wed 3 Mar, and record 81,000 L. It says "will overflow the tank by 1,000 L on Tue 2 Mar", and nothing of Wednesday's 30,000 L. A card or a pick gives the whole amount.
6. **A move that would lessen an overflow is refused.** Book 60,000 L for Tue 2 Mar and record 80,000 L, so that 30,000 L will spill. Proposing Thu 4 Mar, when 10,000 L would, is refused.
7. **A wrong time zone can't be undone.** At 11:00 UTC, choose Pacific/Kiritimati. Today's waiting offers expire for good. Going back to UTC takes a reading, which is dated tomorrow, so today's booked load becomes "Late, and not counted".
8. **A look-alike letter makes another name.** "Desert Water" with a Cyrillic "а" is accepted. So mending the bug above won't by itself keep one hauler from passing for another.

## 2027-01-09, a second review, of 7cc5fa5

The code is the same as above, so that review's bug still stands. I found four more, in what the mail and the screens tell people. I found no wrong level or mark, no lost booking, and no leak of a price.

### What I tried
- **Mail, through an SMTP relay of my own:** an outage, a kill with mail still queued, 60 mails to refused or full mailboxes ahead of a good one, and a name with Arabic and markup in it.
- **Data saved by three earlier commits** (35e4338, 24e3594 and a0c6c74), with a tab left open through each upgrade. Levels, offers, totals and news all came through. I also gave ADMIN_EMAIL a hauler's address, and then a new one.
- **The page in Chromium:** boards left open over a real midnight, double clicks and double taps, two planners in the same settings and washing forms, bad settings, a reload inside a form, signing out and going Back, and a planner demoted with tabs open. Also eight locales, odd names and notes on a phone, the Loads search, and a month of 32,000 withdrawn offers, which opened in about a second.
- **Scenes:** a lost reply to an offer, a lost reply and a kill during "Accept all", and a reading that arrives after a colleague has signed for a load.
- **Not tried:** backups, since this copy of Stet can't run `stet deploy docker`, and a relay with TLS or a login.

### Bugs
Each was seen on Sat 9 Jan, with a 100,000 L tank or a larger one.

**1. A hauler's last mail says "booked" for a load that's been canceled.**
- Input: while the mail relay is down, accept ann's 5,000 L for Wed 13 Jan. Twenty seconds later the relay is back, and the planner cancels the load.
- Right answer: her newest mail says that it's canceled. README.md says that haulers hear of the plant's decisions by mail, and one who goes by it would bring water that the plant has kept no room for.
- What it did, three times out of three: it sent "Admin canceled 5,000 L from ann for Wed 13 Jan.", and 11 seconds later "Admin booked 5,000 L from ann for Wed 13 Jan." Each is dated when it was sent, and neither says when the decision was made, so it reads as booked again. Both do end with a link to the board.
- A proposal and its taking back also came after a later acceptance and canceling. A mail that the relay puts off with 452 waits five minutes, so the outage needn't be long.

**2. One hauler's note pushes every offer's price off the planner's screen.**
- Input: ann offers 20,000 L for $100, and bo offers 20,000 L for $9,000. In the form, bo then offers 1 L for a month ahead, with a note of 100 🚚 joined by U+200D, which is 199 characters. U+1100 repeated 200 times does the same, and so does a name of 50 joined trucks.
- Right answer: each card shows its price, whatever another offer's note says. Anyone can join, and "Accept" books in one press without naming the price.
- What it did: every card in the list grew wider than the screen. At 390 px, no card shows a price, while each "Accept" stays in view. At 1366 × 768, the only amount that shows on bo's $9,000 card is "$450.00", which is its rate with "per 1,000 L" cut off. Accepting booked it for $9,000. The prices can be reached by scrolling sideways.

**3. A planner is told that a disabled hauler will hear of a change, and they never do.**
- Input: book 50,000 L from a hauler, and disable them, which leaves the load booked. Propose another date for it, and then cancel it.
- Right answer: the hauler is told, or the planner learns that they won't be. Otherwise the truck comes for a load that's no longer counted.
- What it did: the page said that the hauler "has been asked about the new date", and then that they "will see that it's off". No mail went out, even once they were enabled again, and they couldn't use the board. Nothing on the card says that they're disabled.

**4. The Loads search doesn't find a day or a price as the table shows it.**
- Input: with a row that reads "Sun 17 Jan, ann, Booked, 1,000 L, $260.00", search for "Sun 17 Jan", or for "$260.00".
- Right answer: that row. Someone who is checking an invoice would conclude that there was no such load.
- What it did: "No results" for both, though "17 Jan" and "260.00" find it. "7 Jan", a day with no load, lists all four of the month's rows, of 10, 11, 17 and 18 Jan.

### For the owner to decide
1. **A new offer can slide under the pointer, and be booked in another's place.** Point at "Accept" on ann's 20,000 L for $100. bo offers 20,000 L for $9,000, a day earlier, and his card takes that spot. A click a tenth of a second later books his, and the message names neither the hauler nor the price. A double click or a double tap is safe, and books just one load.
2. **"Keep mine" on the usual week undoes a colleague's change to another day.** One planner types a new Monday, while another saves 50,000 L for Friday. The first is stopped and asked, but the form never shows what changed. "Keep mine" then puts Friday back to 10,000 L. The form for a single day keeps both people's changes.
3. **"Disable" asks nothing, and can't be fully undone.** One press declines all of a hauler's waiting offers for good, though declining just one asks first. "Enable" doesn't bring them back, and no mail says that they were declined.
4. **An admin who is added by a new ADMIN_EMAIL is named "Admin", even if someone has that name.** The news and the mail then can't tell the two apart.

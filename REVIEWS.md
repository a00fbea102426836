# Reviews

## 2027-01-09, of 920de30

One bug, in names. I found no wrong level, mark, booking or total, and no leak of a price.

### What I tried
- **The built server:** a visitor's and another hauler's calls on an offer and on a planner's data, a repeated call, 30 acceptances at once, a kill and a restart, invitations that clash with accounts, and the edges of dates, sizes, prices and notes.
- **The page in Chromium,** against a model of my own, on 12 drawn plants with tanks from 7 L to a billion, some already set to overflow. The calendar's marks and room, moves, picks, the chart's figures, suggestions and the loads in the way all agreed.
- **Also in Chromium:** numbers typed the American and the German way, the month's sorting, filters and totals, a phone's calendar, and suggesting and booking among 1,000 offers, where each step took under a second.
- **Scenes:** forms left open over midnight or while someone else changes the load, late loads, a time zone put forward and back, a disabled hauler, and 400 days with no reading.
- **Not tried:** a real mail relay, backups, and data that an earlier release saved.

### Bugs
**1. A hauler can take another's name by adding an invisible character.**
- Input: one hauler is "Desert Water". Another joins as, or renames themselves to, "Desert Water" followed by U+FFFC. U+FFF9 and U+2800 do the same.
- Right answer: "Someone else has that name.", as it says for U+200B. NOTES.md says that invisible characters don't make it another name, and a card shows nothing else of whose offer it is.
- What it did: it saved the name. In Chromium, both haulers' cards read "Desert Water", with nothing to tell them apart. So do their rows under Loads, where the Hauler filter has "Desert Water" twice.
- A name that's just U+200E is saved too, though a blank one is refused. That hauler's card shows no name.

### For the owner to decide
README.md, NOTES.md or a claim allows each of these, but it could hurt someone. Unless it says otherwise, each starts on Mon 1 Mar with a 100,000 L tank that holds 45,000 L, and 10,000 L washed daily.

1. **"Accept all" can buy water that's no longer needed, with no warning.** Wash 4,000 L daily, with offers of 20,000 L for each of Mon 8 and Tue 9 Mar. "Suggest loads" picks the cheaper, and a colleague accepts the other. The card changes to "Fits", but the summary stays word for word the same, since it never shows what the pick covers. "Accept all", a second later, books it. The refusal for less cover only comes if the screen hasn't caught up yet.
2. **Any hauler can turn "Suggest loads" off for a large tank.** With a 500,000 L tank that holds 100,000 L, one account offers 1, 2, 4 … 262,144 L for today, at a billion each. Those 19 offers get the planner "There are too many offers to compare.", where one fair offer was suggested before. So did 30 ordinary offers of 10,000 to 35,000 L, in odd liters, for a tank of a million.
3. **A late load loses its room, and its hauler isn't told so.** Book 50,000 L for Monday. On Tuesday, record 35,000 L without it, and accept 60,000 L for that day. Only 5,000 L of the late load would now fit. Its hauler's card says just "Late, and not counted".
4. **Moving yesterday's unsigned load looks helpful, while the board gets worse.** Book 50,000 L for Monday, and propose Mon 8 Mar. On Tuesday, with no reading, the card says "Prevents a shortage". Once the hauler agrees, "Runs short" goes from Wed 10 to Fri 5 Mar, since the board had counted the load and the mark hadn't.
5. **The overflow warning gives only the first day's spill.** Book 30,000 L for Tue 2 and 40,000 L for Wed 3 Mar, and record 81,000 L. It says "will overflow the tank by 1,000 L on Tue 2 Mar", and nothing of Wednesday's 30,000 L. A card or a pick gives the whole amount.
6. **A move that would lessen an overflow is refused.** Book 60,000 L for Tue 2 Mar and record 80,000 L, so that 30,000 L will spill. Proposing Thu 4 Mar, when 10,000 L would, is refused.
7. **A wrong time zone can't be undone.** At 11:00 UTC, choose Pacific/Kiritimati. Today's waiting offers expire for good. Going back to UTC takes a reading, which is dated tomorrow, so today's booked load becomes "Late, and not counted".
8. **A look-alike letter makes another name.** "Desert Water" with a Cyrillic "а" is accepted. So mending the bug above won't by itself keep one hauler from passing for another.

# Reviews

## 2027-01-08, at ddaf7dd

**No bug found.** Some gaps could hurt a user, and are listed below for the owner.

### What was tried
All of it ran against the built server and Postgres.
- 60 random jobs against a separate model of pay, with advances, cancellations, sales, rates,
  closures, authorizations, full orders and loads across midnight. All 884 sheets and 2,008
  corrections agreed, as did `owing_kes` in previews, pay runs, sheets, CSVs and `GET /truckers`.
- 1,200 actions by 8 callers on two servers, one of which was killed 15 times, with retries by
  `Idempotency-Key`. Each trucker's money added up, and nothing was done twice.
- Every route as a stranger and as each clerk. Odd amounts, dates, times, text, ids and pages. The
  edges of travel times and orders, and plates that are one slip apart.
- Upgrades from the first release, and from the build before `owing_kes`.
- 50,000 loads, with their papers put in by SQL, paid weekly and all at once. Weekly pay runs took
  about a second, and settling 200,000 corrections took 32 seconds.

### For the owner to decide
These follow the rules as they are written. The worst is first. Unless it says otherwise, each uses
the job in TICKET.md, where a load earns 1,180.

1. **A fast watch costs an honest load, on longer trips than README.md warned of.** It said round
   trips of under a quarter of an hour. Move Kambi to chainage 5,000, so the haul is 3 km. A truck
   leaves at 08:00, 08:30 and so on, five times, and tips 21 minutes later, after a queue. The road
   clerk's watch is 10 minutes fast, so the receipts say 08:31, 09:01 and so on. Five loads earned
   3,775. The sheet pays four, 3,020, and the first ticket is reported as never arrived. Pairing by
   hand can't mend it, since the second pair is refused as `overlapping_trip`. It's the same with
   the watch 9 minutes fast, or with a 45-minute round trip. It happens whenever the drive back and
   the loading take no longer than the watch's error. Should the engineer be able to allow for that?
2. **A repayment in cash can't be recorded, so `owing_kes` stays too high.** Advance 3,000 and pay a
   load, which leaves 1,820 owing. If he repays that in cash, the only way to clear it is to cancel
   the advance. That also refunds the 1,180, which the next sheet pays him. A correction's debt
   can't be cleared that way at all.
3. **A sale that is entered late pays a load twice, until the seller earns again.** Pay a load,
   backdate the truck's sale, correct the day and make a pay run. Both truckers have now had 1,180.
   The seller owes it, but has no truck to earn it with.
4. **Paying before the books are complete can't be undone.** Pay a hand pair from 07:00 to 17:00,
   and then enter a load of 08:00. It is `overlapping_trip`, and can't be paired by hand either. Or
   enter a lost load's ticket at 08:00 and a receipt at 09:20, and pay. That receipt's own ticket of
   09:00, entered later, is then the one that is reported as never arrived.
5. **An engineer can invent loads, and keep a way in after being revoked.** One made tokens for both
   clerks and for a new engineer. After their own was revoked, those entered a load and paid it.
6. **Impossible or repeated trips are paid.** A truck that tipped 21 km out at 08:40 was paid for
   leaving the pit at 08:41. Ticket P41, entered again for another pit, found a receipt and was paid
   again. A paper that the first release paid as both `D1` and `d1` got back pay twice, as the
   ticket asks.
7. **Too many open corrections stop every pay run.** With 150,000, each with a reason of 1,000
   emoji, the preview gets 507 and `POST /sheets` 500, even through a day before any load. No route
   settles fewer, so nobody can be paid. No real job is likely to get there: 100,000 of those
   worked, as did 200,000 with 1,000 plain letters.
8. **A sheet from before `owing_kes` still doesn't say what is owed.** One that left 1,820 owing
   shows and prints as it did. This is the open question in NOTES.md.

## 2027-01-08, at b019664

**One small bug found.** This review looked where the one above didn't. Its gaps still stand.

### What was tried
All of it ran against the built server and Postgres.
- 1,200 random, crowded days against a separate model of pairing, with slips, like plates, three
  pits, hand pairs, and papers entered after a pay run. All 5,480 comparisons agreed on the number
  of loads, and on which hand pairs block. In four, a truck with over five tickets got less likely
  pairs than the model's, which has no limit of five.
- 84 database connections cut under six callers, who retried by key. The money added up and nothing
  was done twice. After a dump and restore, every sheet printed the same.
- An upgrade of 50,000 paid loads from the first release, through three later ones to this. No step
  took over 8 seconds, and the first sheet's CSV never changed.
- Pay runs beside clerks, reports, advances and voids. A season for one trucker with stale table
  statistics, 400 trucks, 5,000 hand pairs, unregistered fleets, and 12 large reports at once.
- Most lists in pages of 1, 7 and 200, misspelled fields, odd patches, reused and old keys, bodies
  that take 20 seconds to send, and reasons that look like CSV rows or formulas.

### Bugs
Here and below, the job is the one in TICKET.md, where a load earns 1,180.

1. **An advance that is sent again a day later, under the same `Idempotency-Key`, is charged
   twice.**
   - **Input:** `POST /advances` of 500 for Otieno, dated the 2nd, with the key `fuel-17`. Send the
     same request 25 hours later, as a laptop that lost its signal might. Then pay a load of the
     2nd. In place of waiting, I moved the key's `at` and `until_ms` back in the table `acted_once`.
     The server had set `until_ms` to 24 hours after the write.
   - **Right answer:** one advance, and a sheet of 680. README.md says that a write which is
     repeated with the same key "is done once", and gives no time limit.
   - **What it did:** at 23 hours it answered with the first advance. At 25 it made a second, with
     201 and no warning. `owing_kes` was 1,000, and the sheet came to 180.

### For the owner to decide
These follow the rules as they are written. The worst is first.

1. **A sale that is entered out of order erases the later one.** Sell the truck to a third trucker
   from the 20th. Then enter a forgotten sale to Wanjiru from the 10th. The reply is a plain 204,
   and a load of the 21st is paid to Wanjiru. README.md gives the rule, but nothing shows what was
   erased.
2. **With plates in sequence, one slip can pay the wrong trucker.** Wanjiru owns KDA 124B. Otieno's
   truck leaves at 08:00, and hers at 08:05, but her load is stolen. His receipt of 08:20 is written
   as KDA 124B. She is paid 1,180 as an exact match, and his load is reported as never arrived.
3. **A paid paper's slip can't be put right.** A receipt at 6,000 m that is typed as 16000 pays
   2,030. It can't be voided, and no correction is due. An advance could take back the 850, but
   there is no way to enter a credit for a slip in the other direction.
4. **The wrong load can be called lost, even when both watches are right.** Move Kambi to chainage
   5,000 with 500 m of track. A truck leaves at 08:00, queues, and tips at 08:25. It leaves again at
   08:33, and that load is stolen. The receipt pairs with the ticket of 08:33, and the honest one of
   08:00 is reported as never arrived. The pay is the same.
5. **`expected_total_kes` doesn't guard a trucker who is in debt.** Advance 5,000, and preview one
   load, for a total of 0. Enter another at 16,000 m. A run that expects 0 goes through, and makes
   final 3,210 of loads, where the engineer saw 1,180.
6. **Splitting a stretch drops its authorization from the new part.** Authorize a pit at 30,000 m,
   with no track, for the stretch. Then split that at 10,000 m. An unpaid load at 12,000 m falls
   from 2,030 to 1,690, and stays payable.
7. **Two extremes stop a request, and pay nothing wrongly.** A run of 8,000 loads got 503 in one of
   three tries, while papers were being voided every 2 seconds. With 50,000 unpaid loads whose
   plates were all written as `?`, a report got 500 after 20 seconds. With a tenth of each book's
   plates illegible, it took under a second.

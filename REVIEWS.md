# Reviews

## 2027-01-08, at ddaf7dd

**No bug found.** Some gaps could hurt a user, and are listed below for the owner.

### What was tried
All of it ran against the built server and Postgres.
- 60 random jobs against a separate model of pay, with advances, cancellations, sales, rates,
  closures, authorizations, full orders and loads across midnight. All 884 sheets and 2,008
  corrections agreed, as did `owing_kes` in previews, pay runs, sheets, CSVs and `GET /truckers`.
- 1,200 actions by 8 callers on two servers, one of which was killed 15 times, with retries by
  `Idempotency-Key`. Each trucker's money added up, and nothing was done twice.
- Every route as a stranger and as each clerk. Odd amounts, dates, times, text, ids and pages. The
  edges of travel times and orders, and plates that are one slip apart.
- Upgrades from the first release, and from the build before `owing_kes`.
- 50,000 loads, with their papers put in by SQL, paid weekly and all at once. Weekly pay runs took
  about a second, and settling 200,000 corrections took 32 seconds.

### For the owner to decide
These follow the rules as they are written. The worst is first. Unless it says otherwise, each uses
the job in TICKET.md, where a load earns 1,180.

1. **A fast watch costs an honest load, on longer trips than README.md warned of.** It said round
   trips of under a quarter of an hour. Move Kambi to chainage 5,000, so the haul is 3 km. A truck
   leaves at 08:00, 08:30 and so on, five times, and tips 21 minutes later, after a queue. The road
   clerk's watch is 10 minutes fast, so the receipts say 08:31, 09:01 and so on. Five loads earned
   3,775. The sheet pays four, 3,020, and the first ticket is reported as never arrived. Pairing by
   hand can't mend it, since the second pair is refused as `overlapping_trip`. It's the same with
   the watch 9 minutes fast, or with a 45-minute round trip. It happens whenever the drive back and
   the loading take no longer than the watch's error. Should the engineer be able to allow for that?
2. **A repayment in cash can't be recorded, so `owing_kes` stays too high.** Advance 3,000 and pay a
   load, which leaves 1,820 owing. If he repays that in cash, the only way to clear it is to cancel
   the advance. That also refunds the 1,180, which the next sheet pays him. A correction's debt
   can't be cleared that way at all.
3. **A sale that is entered late pays a load twice, until the seller earns again.** Pay a load,
   backdate the truck's sale, correct the day and make a pay run. Both truckers have now had 1,180.
   The seller owes it, but has no truck to earn it with.
4. **Paying before the books are complete can't be undone.** Pay a hand pair from 07:00 to 17:00,
   and then enter a load of 08:00. It is `overlapping_trip`, and can't be paired by hand either. Or
   enter a lost load's ticket at 08:00 and a receipt at 09:20, and pay. That receipt's own ticket of
   09:00, entered later, is then the one that is reported as never arrived.
5. **An engineer can invent loads, and keep a way in after being revoked.** One made tokens for both
   clerks and for a new engineer. After their own was revoked, those entered a load and paid it.
6. **Impossible or repeated trips are paid.** A truck that tipped 21 km out at 08:40 was paid for
   leaving the pit at 08:41. Ticket P41, entered again for another pit, found a receipt and was paid
   again. A paper that the first release paid as both `D1` and `d1` got back pay twice, as the
   ticket asks.
7. **Too many open corrections stop every pay run.** With 150,000, each with a reason of 1,000
   emoji, the preview gets 507 and `POST /sheets` 500, even through a day before any load. No route
   settles fewer, so nobody can be paid. No real job is likely to get there: 100,000 of those
   worked, as did 200,000 with 1,000 plain letters.
8. **A sheet from before `owing_kes` still doesn't say what is owed.** One that left 1,820 owing
   shows and prints as it did. This is the open question in NOTES.md.

# Gravel Haul Tickets

This is an HTTP service on Postgres that pays truckers on a gravel road job. One clerk enters a
ticket as each truck leaves the pit, and another enters a receipt where it tips. The service pairs
them by plate and travel time, despite slips of the pen and wrong watches, and each pair is a load.
The engineer gets each trucker's payment sheet, the loads that never arrived, and the stretches that
still need gravel.

Pairs and prices are worked out afresh for each request, so the books can be entered in any order.
A sheet is final once it is issued. Advances, and corrections to loads that are already paid, are
settled on later sheets. NOTES.md has the rules.

## An ordinary month

Each month the clerks enter the books, and the engineer looks at what is unpaired or held, previews
the pay, and pays. The commands below go through that, and run in order in one shell.

### Start the server and set up the job

Put the address of an empty Postgres database (14 or later) in `DATABASE_URL`, and start the server:

```sh
stet build
export ADMIN_TOKEN=$(openssl rand -hex 16)   # signs in the first engineer
tmp/main &
curl -s --retry 30 --retry-delay 1 --retry-connrefused 127.0.0.1:8080/healthz   # waits for it
```

It listens on `HOST` and `PORT` (127.0.0.1:8080), and `HOSTS` lists any public names that it answers
to. This sets up a job with one pit, one stretch, one truck and two clerks. A chainage is a distance
along the road, and a pit's is where its track joins the road.

```sh
call() { curl -sS -w '\n' -H "Authorization: Bearer $1" -X "$2" "127.0.0.1:8080$3" ${4:+--json "$4"}; }
engineer() { call "$ADMIN_TOKEN" "$@"; }

engineer POST /pits '{"name":"Kambi","chainage_m":0,"track_m":2000,"approved_from":"2026-03-02"}'
engineer POST /stretches '{"name":"Soko","from_m":5000,"to_m":20000,"ordered_m3":1800}'
engineer POST /truckers '{"name":"Otieno"}'
engineer POST /trucks '{"plate":"KDA 123B","trucker_id":1,"capacity_m3":7}'
engineer PUT /rates/2026-03-02 '{"per_load_kes":500,"per_km_kes":85}'
engineer POST /accounts '{"name":"Akinyi","role":"pit_clerk"}'
engineer POST /accounts '{"name":"Barasa","role":"road_clerk"}'
pit=$(engineer POST /accounts/2/token | cut -d'"' -f4)
road=$(engineer POST /accounts/3/token | cut -d'"' -f4)
```

### 1. Enter the books

Each clerk enters their own papers as they were written. Here the truck leaves twice and tips once,
and the road clerk gets one digit of its plate wrong.

```sh
call "$pit" POST /tickets \
  '{"serial":"P41","plate":"KDA 123B","pit_id":1,"left_at":"2026-03-02T08:00:00+03:00"}'
call "$pit" POST /tickets \
  '{"serial":"P42","plate":"KDA 123B","pit_id":1,"left_at":"2026-03-02T10:00:00+03:00"}'
call "$road" POST /receipts \
  '{"serial":"R17","plate":"kda 128b","chainage_m":6000,"tipped_at":"2026-03-02T08:20:00+03:00"}'
```

### 2. Look at what is unpaired or held

```sh
engineer GET /reports/never-arrived       # lists P42, with the reason no_match
engineer GET /reports/unpaired-receipts   # is empty
engineer GET '/loads?status=held'         # is empty
engineer GET /reports/gravel-needed       # Soko still needs 1793 m3
```

An unpaired paper's `reason` is `unknown_truck`, `overlapping_trip` or `no_match`. A load is
`held_for` the first that applies of `blocks_other_loads`, `outside_stretches`,
`pit_not_authorized`, `no_rate` and `order_filled`, and becomes payable when the engineer puts that
right. Its gravel counts as delivered even while its pay is held.

A load has two days, since it can leave the pit before midnight and tip after it. Days are Kenya's
(UTC+3). The day that it left decides its pit, its rate and who is paid. Each route's `from` and
`through` go by the day in this table.

| Route | Goes by the day that the truck |
|-|-|
| `GET /reports/never-arrived` | left the pit |
| `GET /reports/unpaired-receipts` and `GET /loads` | tipped |
| A pay run and its preview, which only take `through` | tipped |
| Corrections and their preview | left the pit |

### 3. Preview the pay

```sh
engineer GET '/sheets/preview?through=2026-03-31'   # 500 + 8 km at 85 is 1180 shillings
```

**Pay only for days that both clerks have finished entering.** The service can't tell when they
have. If a ticket is still to be entered, its receipt can pay a lost load's ticket, and a hand pair
can't be seen to block it.

### 4. Pay

```sh
engineer POST /sheets '{"through":"2026-03-31","expected_total_kes":1180,"expected_loads_kes":1180}'
engineer GET /sheets/1/csv
```

The two expected figures are the preview's `total_kes` and `loads_kes`, and each may be left out. If
one that is given differs, the run is refused as `total_changed`, unless it is `nothing_due`. Give
both, since the total alone doesn't show new loads of a trucker whose debts take all they earn.

## Putting papers right

**If a paper was miscopied,** void it before it is paid, and have the clerk enter it again.

**If a fast watch costs a load,** void the unpaid receipts, and have the clerk enter them again with
the error taken off their times. This happens when the road clerk's watch is so fast that a truck's
receipts are timed at or after its next tickets. Each may then pair with the next ticket, so that
one load goes unpaid. It can happen whenever the drive back and the loading take 10 minutes or less,
and pairing by hand can't mend it.

**If two papers are one load but aren't paired,** as after a breakdown, pair them by hand. A hand
pair takes up its truck's time, so it can block a ticket and a receipt that would otherwise be a
load. A new one that would is refused as `blocks_other_loads`, with their ids. If they are entered
later, they are reported as `overlapping_trip` and the hand pair's load is held. Remove the pair, or
void papers until it blocks none.

## Advances and debts

An adjustment is an `advance`, a `correction` or a `refund`. Its `amount_kes` is positive for a
credit to the trucker and negative for a debt, and `open_kes` is the part still to be settled.

A trucker with a due load or an open credit gets a sheet. It pays their loads (`loads_kes`) and
credits, and from that sum recovers their debts in order of id, leaving `total_kes`. An advance
waits while its `day` is after the run's `through`.

The sheet's `adjustments` each have `settled_kes`, and the `carried_kes` that it left open. In the
CSV they come after the loads, with the kind under Truck, the reason under Receipt and anything
carried under Left.

**To cancel an advance,** give a reason. What sheets have recovered of it becomes a `refund`. It
then has nothing open, and is listed with `cancelled_by` and `cancel_reason`.

**If part of an advance is repaid in cash,** cancel it, and enter a new one for its whole amount
less the cash. Give the new one the same day, so that it doesn't wait. Say that 3,000 was advanced,
a sheet recovered 1,180, and the trucker repays 1,000. The new advance is then 2,000. The next sheet
sets the refund of 1,180 against it, which leaves 820 owing.

**What a trucker still owes** in all is `owing_kes`. It is the open parts of their debts, as a
positive amount, or 0. It counts debts that no sheet has reached and advances that wait, but no
cancelled advance. An open credit doesn't lessen it until a sheet uses that credit.

`GET /truckers` gives that figure as it is now. Each sheet gives what was left after its own
recoveries, and each item of a preview what would be left. If that is above 0, the CSV ends with a
row after the total, which has `Still owing` under Trucker and the amount under Left.

## Correcting loads that are already paid

**Correct the paid days after you backdate a change or amend a receipt,** and again if you undo it.
Nothing tells you that a correction is due, but its preview can cover the whole job.

A load's worth is what it would earn under today's pits, closures, authorizations and rates, with
its papers, truck and stretch as they were paid, whatever the order. Corrections bring whoever owned
the truck on the day that it left to that worth, and anyone else to nothing.

Each correction has the `ticket_id`, `ticket_serial`, `distance_m`, `per_load_kes` and `per_km_kes`
behind the load's worth, even if it takes the load away from a trucker. A load that would now be
`pit_not_authorized` or `no_rate` is left as it is, and listed as `held`.

**If a paid receipt's chainage was mistyped,** amend it. Any other receipt gets `not_paid`. An
amendment moves no money itself. From then on, corrections work out the load's worth, including its
nearest pit, from its latest amendment's chainage. Travel times aren't checked again, and the
receipt, the trip and the stretch's gravel stay as they were. An amendment can't be changed or
removed, so to undo one, amend the receipt to its own chainage.

The new chainage has to be on the stretch that the load was paid against, as that lies now, or it is
refused as `other_stretch`. A stretch may later be moved off an amended chainage, and corrections go
on using that chainage. Only the receipt's own chainage keeps a stretch from being moved.

## Selling a truck

Patch the truck with its new `trucker_id`, and the day `owned_from`, which may be past or future.
That replaces any change of owner dated that day. If the truck has one dated later, the whole patch
is refused as `has_later_owners`, with the earliest such day, unless `later_owners` says to `keep`
or `replace` them.

`GET /trucks` gives each truck's `owners`, oldest first, and its `trucker_id` there is the last of
them. An unpaid load is owed to whoever owned its truck on the day that it left the pit, who is its
`truck.trucker_id` in `GET /loads`.

**Enter a sale before paying for the days after it.** A correction still pays the buyer, but only
recovers from what the seller earns later.

## Accounts

A pit clerk may enter and list tickets, and a road clerk receipts. Both may list pits and stretches.
Everything else is for an `engineer`, who can't enter either paper.

**When an engineer leaves, revoke their token and replace every token that they made.** Those
outlast their own. The service doesn't record who made a token, so if in doubt, replace them all.

## Routes

A field marked `?` is optional.

| Route | Takes, or gives |
|-|-|
| `GET, POST /tickets` | `serial`, `plate`, `pit_id`, `left_at`. List by `?serial` |
| `GET, POST /receipts` | `serial`, `plate`, `chainage_m`, `tipped_at`. List by `?serial` |
| `POST /tickets/:id/void`, `/receipts/:id/void` | `reason`. The clerk can then enter it again |
| `GET /loads` | Unpaid loads, by `?status` (`payable`, `held`), `trucker_id`, `from`, `through` |
| `GET, POST /hand-pairs`, `DELETE /hand-pairs/:id` | `ticket_id`, `receipt_id`, `truck_id`, `reason` |
| `GET /sheets/preview?through=DAY` | What each trucker would be paid |
| `POST /sheets` | `through`, `expected_total_kes?`, `expected_loads_kes?`. Issues every trucker's sheet |
| `GET /sheets`, `/sheets/:id`, `/sheets/:id/csv` | Issued sheets. List by `?trucker_id` |
| `GET /adjustments` | Credits and debts, oldest first. List by `?trucker_id` |
| `POST /advances` | `trucker_id`, `day`, `reason`, `amount_kes` (up to 10,000,000) |
| `POST /advances/:id/cancel` | `reason`. What sheets recovered of it becomes a `refund` |
| `GET /corrections/preview?from=DAY&through=DAY` | What correcting those days would add |
| `POST /corrections` | `from`, `through`, `reason`, `expected_total_kes?` |
| `GET, POST /amendments` | `receipt_id`, `chainage_m`, `reason`. Listed oldest first, with `made_by` |
| `GET /reports/never-arrived`, `/reports/unpaired-receipts` | Unpaired papers, by `?from`, `through` |
| `GET /reports/gravel-needed` | Stretches whose orders aren't filled |
| `GET, POST /pits`, `PATCH /pits/:id` | `name`, `chainage_m`, `track_m`, `approved_from?` |
| `GET, POST /closures`, `DELETE /closures/:id` | `pit_id`, `first_day`, `last_day?` |
| `GET, POST /authorizations`, `POST /authorizations/:id/withdraw` | `pit_id`, `stretch_id`, `first_day`, `last_day`, `reason` |
| `GET, POST /stretches`, `PATCH /stretches/:id` | `name`, `from_m`, `to_m`, `ordered_m3` |
| `GET, POST /truckers`, `PATCH /truckers/:id` | `name`. The list also gives `owing_kes` |
| `GET, POST /trucks`, `PATCH /trucks/:id` | `plate`, `trucker_id`, `capacity_m3`. To patch `trucker_id`, also `owned_from`, `later_owners?` |
| `GET /rates`, `PUT, DELETE /rates/:first_day` | `per_load_kes`, `per_km_kes` |
| `GET, POST /accounts`, `POST, DELETE /accounts/:id/token` | `name`, `role` |

Lists of stored rows come in pages, so pass a reply's `next` as `?after`. Any route that takes
`from` and `through` answers 400 if `from` is the later.

A write that an account repeats within a day, with the same `Idempotency-Key` header, is done once,
except for making a token. The repeat gets the first reply, or 409 `already_done` if that was over
1 MiB, as it is with thousands of adjustments.

Only an advance's key lasts for good. However late it is repeated, it gets the first reply and adds
nothing, even if the advance has been cancelled. A different advance under that key gets 409
`key_reused`.

## Limits

- Papers that are entered after a hand pair is paid, or during its pay run, stay shut out. If their
  trip would overlap its own, they are `overlapping_trip` and can never be paid.
- The papers can mislead. A stolen load that is followed by one with no ticket looks like one slow
  trip. On a short haul, a receipt can pair with the next ticket if that load was stolen, so that
  the wrong one is reported. A slip that spells another registered plate can pay that truck's owner.
- The empty drive back isn't counted, so a truck that tips 20 km out can be paid for leaving the pit
  a minute later.
- A database holds one road. A truck's trips on another job aren't seen.
- An authorization names one stretch. If you split that stretch, authorize the new part too.
- A debt stays open until a sheet recovers it. Only an advance can be cancelled.
- A pay run holds every open adjustment in its 1 GiB of memory. 50,000 with the longest possible
  reason took 700 MB, so settle one whole season's corrections before you make another's.

## How sure it is

The compiler proves some rules for every input, the database checks some on every write, and the
rest are only tested. `stet prove` runs the proofs, and `stet test --scripts` runs the tests. The
numbers in brackets are those of the rules in NOTES.md.

### Proved

These hold of the sheets that a pay run works out:
- No entered ticket or receipt is used twice, and no truck has overlapping trips, counting those
  that were paid before (1, 2).
- Each load on a sheet has an entered ticket and receipt, and a registered truck. Either the
  engineer paired them, or the travel time is plausible and at least one paper has that truck's
  plate (1). That the other paper's plate is at most one slip away is only tested.
- A load's distance is from its ticket's pit if that was authorized, and otherwise from the nearest
  approved pit open on the day that the truck left. It's never more than from its ticket's pit (3).
- A load earns that day's price per load, plus its distance at that day's price per kilometre, to
  the nearest cent.
- A load is charged to the stretch where it was tipped, and only if the paid loads and the earlier
  payable ones haven't filled its order. So an order is overrun by less than one load (4).
- Every payable load that was tipped by the pay run's day is on the sheet of whoever owned its truck
  on the day that it left the pit, and on no other (9).
- A hand pair isn't paid if it blocks two papers that both have its truck's plate (8). If one of
  them has a slip in its plate, this is only tested.
- A load is only held if the reason that is given is true. For `blocks_other_loads`, what's proved
  is that the hand pair overlaps an unpaired ticket and receipt, which are a plausible time apart,
  and that at least one has its truck's plate.
- Each paper is either part of a load or counted as unpaired (5).
- A trucker gets a sheet if they have a load to be paid or an open credit, and not otherwise.
- A sheet pays those loads and all of the trucker's credits. From that sum it recovers their debts,
  in the order that they were entered, until the debts or the money run out. It skips advances that
  wait, and is never below 0 (6).
- A sheet settles only its own trucker's adjustments, each at most once and never beyond what is
  open, and carries the rest (11).
- A sheet's `owing_kes` is its own trucker's open debts, less what it recovers, and is never below 0
  (13). The figure in `GET /truckers` is only tested, as is that a preview agrees with its pay run.

These hold of the corrections for any days:
- A load's worth follows the rules of distance and price above, for the day that it left.
- For each paid load that left on those days, its pay and all of its corrections together give that
  day's owner exactly its worth, and anyone else nothing (12). Or else it is listed as held, for a
  true reason.
- No correction is for 0, for a held load or for another day's, and each has the figures of its
  load's worth. Their order is only tested.

These are also proved:
- Those sheets and corrections, and no others, are passed to the code that saves them.
- A pay run saves no sheet unless its sheets' `total_kes` and `loads_kes` come to each expected
  figure that is given. That it goes through when they do is only tested.
- A stretch needs its order less its paired loads, or nothing if they fill it.
- A ticket isn't overdue while its truck could still reach a stretch, and is overdue once it has had
  time to reach them all.
- Pairing chooses among at most ten tickets for each receipt.
- The check of a caller's role lets only a pit clerk enter tickets, and only a road clerk receipts,
  and lets neither read the other's book (7). That each route uses the right check is only tested.

The proofs say nothing of a request that panics, and they leave out these jobs:
- **Reading the records.** It's only tested that voided papers and withdrawn authorizations are left
  out, that each paid load is read once and with its latest amendment's chainage, and that
  adjustments are read in the order that they were entered, each with the right amount still open
  after earlier sheets and cancellations.
- **Choosing the pairs.** It isn't proved that the right papers are paired, or that any are. Which
  spellings count as one plate is only tested.
- **Adding up the totals.** Each amount on a sheet is proved, but not that `loads_kes` and
  `total_kes` are their sums. The database checks those as a sheet is saved. Other totals, such as a
  preview's, are only tested.
- **Saving and showing.** Sheets, corrections and reports are only tested to be saved and shown as
  they were worked out, including the CSV.

### Checked by the database on every write

- A serial is entered once, in any of the spellings that NOTES.md counts as the same, not counting
  the first release's repeats. A paid load has one ticket and one receipt that no other has (1). A
  truck's paid trips don't overlap (2).
- A paid load's chainage is on its stretch, and no order is overrun by a whole load of the largest
  size paid there (4).
- A sheet adds up, and isn't below zero. It, its lines and its adjustments never change, it gains
  and loses none, and once it's issued its papers can't be changed or voided (6).
- All of the sheets together never settle more than an adjustment's amount, and each carries just
  what is left. A cancelled advance's refund is what they recovered, and they recover no more (11).
- An amendment is of a paid receipt, and is never changed or removed.
- An account's key is kept for only one advance (15).
- A ticket's author is a pit clerk's account, a receipt's is a road clerk's, and a sheet's, an
  adjustment's or an amendment's is an engineer's (7).

### Only tested

Besides the jobs that the proofs leave out, these are only tested:
- A new hand pair that would block other papers is refused, with their ids (8).
- Changes of owner are saved, and none removes a later one unasked (14).
- Advances are added and cancelled as described, and one that is resent is recognized (15).
- An amendment is on its load's stretch, and pays nothing until its day is corrected (12).
- Each list goes by the right one of a load's days, and reversed days are refused.
- Only the right accounts can sign in and call each route (7), and an ended token makes no other
  (10). No reply to a clerk depends on the other book.
- The rules hold through races, retries and upgrades.
- A paper that the first release took twice stops a pay run, and the clerks' work doesn't.

test/season.py compares the built server with a brute-force model, and slow/long-season.sh does that
with 50,000 unpaid loads. At that size:
- A report took about a second.
- Paying them all at once took under 20 seconds, while the clerks went on entering papers.
- Correcting them all took 6 seconds, and settling those corrections took 9. `GET /truckers` then
  took a quarter of a second.
- With every receipt amended, a preview of corrections took under a second.

The check for blocking tries all of a truck's unpaired tickets with all of its unpaired receipts.
That adds little for a season's 1,250 loads, but 6 to 10 seconds for 20,000.

### Not checked

- **Rule 7 is about accounts, not people.** The engineer is trusted with tokens. One can add clerks
  and make a new token for any account, and so could write both papers in the clerks' names, and
  then pay the load. A clerk's old token would stop working, but only comparing the sheets with the
  paper books would show why.
- **Rule 1 knows a paper by its serial.** If both of a load's papers are entered again under other
  serials, with times when the truck was free, they look like another load. So does a ticket that is
  entered again for another pit, if it finds a receipt.

## Upgrading

Stop the older build before you start this one. There is no going back. The rest of this section
only matters for a database that an early release wrote.

- A paper that the first release took under two spellings, such as `D1` and `d1`, stays as two.
  While either is unpaid, pay runs and previews are refused as `repeated_paper`, with their ids,
  until one is voided. If both were paid, both are corrected like any other loads, and so both get
  any back pay.
- A token that was made for account 1 stops working.
- A truck from before sales were recorded starts with its present owner alone. If it had been sold,
  give it to the seller from an early day, and then to the buyer from the day of the sale. Do that
  before you pay or correct the seller's days, or their loads will go to the buyer.
- A sheet that was issued without `owing_kes` doesn't gain it.
- An advance that was made before keys were kept for good has a key that lasts only its one day.

# Notes

## Rules that must always hold
1. A load is paid only with one pit ticket and one roadside receipt, and neither is used again.
2. No truck is credited with two trips at the same time.
3. Distance is paid from the nearest approved pit open that day, unless the engineer authorized the
   pit that was used. Nobody is paid for more distance than they drove.
4. A load is paid only against the stretch where it was tipped, while that order is still unfilled.
5. No paper goes missing: each is part of a load, is reported as unpaired, or was voided.
6. A payment sheet adds up and is never below zero. Once it is issued, none of its figures, plates
   or names ever changes.
7. No account can write both halves of a load, and only the engineer decides what is paid.
8. No pay run pays a hand pair that blocks two other papers. It blocks a ticket and a receipt when
   both are left unpaired, they would make a load of its truck by the usual rules of plate and
   travel time, and that load's trip would overlap its own.
9. A load is paid only to the trucker who owned its truck on the day that it left the pit.
10. A token that has been replaced or revoked never makes another.
11. No adjustment is settled twice or beyond its amount.
12. A paid load is repriced only when the engineer corrects its day, even if it has been amended.
    Its line and its corrections then give that day's owner exactly its worth, and anyone else
    nothing.
13. What a trucker still owes counts each of their open debts once, and nobody else's. A preview and
    the pay run that directly follows it agree on that figure.
14. A change of owner never removes a later one unless the engineer asks for that.
15. One account's key never makes two advances.

## Other rules

### Papers
- Each pit has its own ticket numbers, so a ticket's serial is unique at its pit, and a receipt's on
  the whole job. Put the book's number in it if books repeat. Serials are printable ASCII, and are
  compared without case, leading zeros, spacing or punctuation, except that 3-12 isn't 31-2 or 312.
  Unlike on a plate, B1 isn't 81.
- A paper's time can't be before 2000, or over 10 minutes in the future.

### Pairing
- A travel time is plausible at 10 to 60 km/h, with up to 30 minutes of waiting to tip, and clerks'
  watches that differ by up to 10 minutes.
- Plates are compared without case, spacing or punctuation, and O/0, I/1, Z/2, S/5, G/6 and B/8 are
  the same. One of a load's two papers may also have one slip: a character changed, added, dropped
  or swapped with the next. A slip that fits two registered trucks is left for the engineer.
- A ticket and a receipt with the same unregistered plate, a plausible time apart, aren't slips.
  They are reported as an `unknown_truck`, until it's registered or the engineer pairs one by hand.
- If a truck's papers can be paired in several ways, the one with the most loads wins, and then the
  one whose times are nearest to 30 km/h. A slip in the plate, or a second ticket in the middle of a
  trip, counts like being 20 minutes off.
- A receipt is only tried with the latest 5 of its truck's tickets that leave time for the drive,
  and the latest 5 that would need a wrong watch.
- A trip covers both of its written times, and lasts at least as long as the drive would at 60 km/h.
  Two trips that merely touch do overlap.
- A hand pair overrules plates and travel times, and comes before the pairs that the service finds.
  Its receipt can't be over 10 minutes before its ticket. Its papers can't be voided while it
  stands, and it can't be removed once it is paid.
- A hand pair blocks two papers even if their load would overlap another trip too, as a second copy
  of a load's papers would.
- A ticket is reported as never arrived once the truck has had time to reach the furthest stretch.

### Pay
- Distance is the pit's track plus the road from there to the receipt's chainage, one way. Half a
  cent in a load's amount is rounded up.
- A load from a closed or unapproved pit is paid from the nearest approved open pit, if that is no
  further than it drove. If it's further, or none is open, the load is held until the engineer
  authorizes its pit.
- There is one price per load and one per kilometre for the whole job, whatever the truck's size.
  Each load counts as its truck's measured capacity.
- A stretch includes `from_m` but not `to_m`. Its order goes to the loads that were tipped first,
  after those already paid. A held load takes none of it. The load that completes an order is paid
  in full, and later ones are held until the engineer raises the order. An order can't be cut so far
  that the paid loads would fill it without their largest.
- A change to a pit, closure, authorization or rate, or to a truck's plate or capacity, applies to
  every unpaid load, however old. So issue sheets before giving a truck a new capacity.
- To undo a sale, give the truck back to the seller from the same day. They are then listed twice
  among its `owners`, and the second counts as a change of owner. A truck's first owner stays first,
  but can be replaced from any early day.

### Adjustments
- A pay run settles a correction even if the records behind it have changed since it was made.
- Two advances under one key are the same if their trucker, day, reason and amount are, however the
  JSON is written. An advance that is refused doesn't use up its key.
- A refund has the reason that its advance was cancelled for.

### Accounts
- Account 1 signs in by `ADMIN_TOKEN` alone, which no route can replace or revoke.
- A request that is under way when its token is replaced or revoked may still finish, but one for a
  token gets 401. If it takes over about 2 seconds to send, it gets 503 instead, and does nothing.

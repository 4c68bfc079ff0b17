# Notes

## Open questions for the owner
1. **What if the nearest approved open pit is further away than the pit that the truck used?** That
   happens when it loads at a closed or unapproved pit. Read literally, the spec pays for distance
   that nobody drove. Such a load is held until the engineer authorizes its pit, and so is a load on
   a day when no approved pit is open. A load from a closed or unapproved pit that is *no nearer* is
   paid from the nearest approved open pit, as the spec says. Should that gravel be refused instead?
2. **Is gravel beyond a stretch's order paid for?** We assume not. The load that completes an order
   is paid in full, and later ones are held until the engineer raises the order.
3. **Does a larger truck earn more?** We assume not. There is one price per load and one per
   kilometre for the whole job, and each load counts as its truck's measured capacity.
4. **What travel time is plausible?** We assume 10 to 60 km/h, up to 30 minutes of waiting to tip,
   and clerks' watches that differ by up to 10 minutes.
5. **Is it one road?** We assume one road per database. A truck's trips on another job aren't seen.

## Rules that must always hold
1. A load is paid only with one pit ticket and one roadside receipt, and neither is used again.
2. No truck is credited with two trips at the same time.
3. Distance is paid from the nearest approved pit open that day, unless the engineer authorized the
   pit that was used. Nobody is paid for more distance than they drove.
4. A load is paid only against the stretch where it was tipped, while that order is still unfilled.
5. No paper goes missing: each is part of a load, is reported as unpaired, or was voided.
6. A payment sheet adds up, and never changes once it is issued.
7. No account can write both halves of a load, and only the engineer decides what is paid.

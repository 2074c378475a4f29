# Reviews

## 2027-01-07, at 202b59d
Tried on the built server and Postgres: README.md's examples; strangers and wrong roles; odd numbers, names and queries; paging; repeats; races across two copies of the server; a kill amid writes, and then retries; 300 drawn roundings against a separate calculation; sales, passes and limits that meet; and daily cargoes since 1950 for 20 partners. With a price for each of those days and 63,000 passes, a lone request took at most 1.3 s. Nothing was lost, counted twice by a retry or allowed to the wrong role, and nothing panicked.

D is today. Unless a case says otherwise, the shares are 50/30/20, the limit 800,000, a cargo 950,000, the price $80 and the capacity 3,000,000, with reports of 150,000 for D−6 to D. A later day was tried by entering the same venture with all its dates moved back.

### Bug
**After a sale, a partner is given a loading window in which its ship is refused, with no warning.**
- **Input.** The shares are 60/40 from D−30 and 30/70 from D−1, and the limit is 500,000. Read the schedule and partner 1's statement. Then report 150,000 a day, just as forecast, enter nothing else, and have partner 1 load 950,000 on a later day of its window.
- **Right answer.** Either the ship is accepted, or the schedule and the statement warn that the turn won't last. README.md says that a cargo "can load from `ready_on`, and has to by `load_by`". The ticket in 39fadfc calls a window in which the ship would be refused a fault, since partners charter ships on those dates. All that decides this case was known on D.
- **What it did.** Cargo 1 is partner 1's from D to D+13, with `agreement_changes_on` and `turn_lost_on` null, and no warning in the summary. The ship is accepted on D, but gets 409 `out_of_turn` on D+1, and `over_limit` on D+2, D+3 and D+13. With an exception, it's recorded as partner 1's breach. Both fields do meet their definitions, and README.md does say that a ship is judged on the day that it loads.

### For the owner to decide
None of these is counted as a bug, but each was seen and could hurt a user. Gaps that the owner settled in 39fadfc aren't repeated.
1. **A statement ignores `on`,** even `on=junk`. Partner 1 loads 800,000 on D−1, and partner 2 loads 200,000 on D. Partner 2's statement with `on=D−1&round=barrel` is dated D and has `would_receive` 8,000,000. On D−1 that was 19,200,000. README.md only offers `on` for `/positions`, but TICKET.md speaks of month-end balances, and says that rounding "works with `on` and `price`". Should a statement take `on`, or refuse it?
2. **A rounded position often isn't the nearest barrel** (the open question in NOTES.md). That affected 22 of 100 drawn replies for three partners, and 60 of 100 for eight equal ones. At 50/25/25, with partner 1 loading 950,002, partners 2 and 3 are each 237,500.50 behind, but would receive 19,000,000 and 19,000,080.
3. **Windows overlap, but ships have to load in order.** Partner 1 has D to D+13, and partner 2 has D+6 to D+19. If partner 1 hasn't yet loaded or passed, partner 2's ship gets `out_of_turn` on D+6, though both are inside their windows.
4. **While nobody is eligible, a statement only gives the first day's reason.** At 60/40 with a limit of 600,000, both partners pass D alone, and the limit drops to 100,000 from D+1. Partner 1 is told that it has no turn for three years, and the only reason given is "this partner has passed that day". Nothing points to the limit.
5. **`daily_production` also replaces the estimate for days that are past.** With the seven reports ending on D−20, the tanks were full on D−6. Asking about a shutdown by `daily_production=0` gives `tanks_full_on` null.
6. **A bill of lading that only looks the same is a new one.** With a sole owner and "BL-1" recorded, the same bill with a zero-width space, a byte order mark or a non-breaking hyphen is accepted, so pasted text could count a ship twice.
7. **A mistyped first report is permanent.** If it's dated a year early, today's gets `day_skipped` until the 364 days between are reported, even once it's corrected to zero.
8. **Changing `ADMIN_TOKEN` doesn't shut out whoever had it.** An admin account that was made with the old token can still issue a lawyer's token, and no route lists the accounts.

## 2027-01-08, at fe0043c
This looked where the last review didn't, on the built server and Postgres: ships that load before their day's report, or late in their windows; equal shares with barrels in hundredths; a shutdown and restart; database connections cut during 200 writes, half of them retried with a key; one key on other routes and accounts; an upgrade from a489d8a; a dump and restore; other time zones and date styles; misplaced and repeated fields; ten years entered a request at a time (25 s); and 930,000 movements (0.8 s a request). Nothing was lost or counted twice, no role got what isn't its own, and nothing panicked.

The defaults, and the way of trying a later day, are those of the review above. Its bug is still open, since no code has changed.

### Bugs
**1. Until the day's report is in, the schedule's partner can be refused on `ready_on` itself. The ship that's accepted instead is then shown in breach.**
- **Input.** The shares are 60/40 from D−30 and 30/70 from D−2. The reports are of 150,000 for D−7 to D−1, so the tanks hold 1,050,000. Read the schedule. Partner 2 loads 950,000 on D, and then partner 1 does. Then report 150,000 for D, just as forecast.
- **Right answer.** The schedule, the statements and the check on a loading name the same partner for today's cargo, or say that the turn hangs on today's report. README.md says that a cargo "can load from `ready_on`", that its partner "is the one entitled on `ready_on`", and that loadings "don't have to wait for a new report". SPEC.md gives the cargo to one partner. A ship that loads before the day's production is known is the ordinary case.
- **What it did.** Cargo 1 is partner 2's from D to D+12, with both warnings null, and its statement says so. At that same moment its ship gets 409 `out_of_turn`, "It's the turn of partner 1", and partner 1's gets 201 with no exception. Once D's report is in, that loading has `entitled` 2 and the breach `out_of_turn`. So partner 2 loses its cargo, and partner 1 is blamed for loading when the service told it to. README.md does say that a late entry can change a verdict, but this report was neither late nor a surprise.
- **It also happens with no sale and no tie,** for a smaller cargo. The shares are 80/20, the limit is 500,000, the reports are for D−12 to D−1, and partner 1 loaded 950,000 on D−6. The schedule gives D's cargo to partner 1. Its loading of the 850,000 in stock gets `out_of_turn`, and partner 2's is accepted, and becomes a breach with D's report.

**2. With no sale, pass or new terms, a partner is refused on every day of its window, because an earlier ship loaded on the second day of its own.**
- **Input.** The shares are 40/30/30. The reports are of 150,000.01 for D−6 to D, and there's a loss of 100.02 on D. Read the schedule. Then report 150,000.01 a day, just as forecast. Partner 1 loads 950,000 on D+1, and partner 3 tries to on each day from D+6 to D+19.
- **Right answer.** Partner 3's ship is accepted, or it was warned. Every ship loaded the standard size, in the schedule's order and inside its window. The ticket in 39fadfc calls a window in which the ship would be refused a fault.
- **What it did.** Cargo 1 is partner 1's from D to D+13, and cargo 2 is partner 3's from D+6 to D+19, with both warnings null. Partner 3 gets 409 `out_of_turn` on all 14 days, and partner 2, which was told D+13, is accepted on D+6. If partner 1 loads on D instead, partner 3 is accepted. The turn between the equal partners hangs on a hundredth of a barrel: they're −284,999.98 and −284,999.99 if partner 1 loads on D, and both −284,999.98 if it loads on D+1 or D+5.
- **How often.** In a separate calculation of the rules, with drawn hundredths and six cargoes loaded on drawn days of their windows, a ship was refused in 5 of 200 ventures at 60/20/20, 9 at 40/30/30, and 19 at four equal shares. None was at 50/30/20.

### For the owner to decide
None of these is counted as a bug, but each was seen and could hurt a user.
1. **After a shutdown, `load_by` is weeks too late.** The reports are 150,000 for D−20 to D−8, zero for D−7 to D−1, and 150,000 for D. The forecast is 21,428.57 a day, so partner 1 is told that it has until D+42. At 150,000 a day it has until D+6. The schedule shows its rate and takes another, but a statement does neither.
2. **Positions and statements don't say that reports are missing.** In bug 1, `/positions?on=D` gives partner 1 461,428.57 before D's report, and 486,875.00 after it, which is about $2 million more to settle. Only the schedule has `reported_through`, so a month-end balance can be signed too early.
3. **A ship that waits for its day's report is judged by passes that changed after it sailed.** The reports end on D−1 with 900,000 in stock, and partner 1 passes D to D+9. Partner 2 loads its scheduled cargo on D, which can't be recorded yet, even with an exception. A lawyer then withdraws the pass, and the report comes. The loading now gets `out_of_turn`, and with an exception it's recorded as partner 2's breach.
4. **A misspelled query is answered as if it weren't there,** though a misspelled field in a body gets 400. `/positions?date=D−3` gives today's positions.

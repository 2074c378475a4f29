# Reviews

## 2027-01-07, at 202b59d
Tried on the built server and Postgres: README.md's examples; strangers and wrong roles; odd numbers, names and queries; paging; repeats; races across two copies of the server; a kill amid writes, and then retries; 300 drawn roundings against a separate calculation; sales, passes and limits that meet; and daily cargoes since 1950 for 20 partners. With a price for each of those days and 63,000 passes, a lone request took at most 1.3 s. Nothing was lost, counted twice by a retry or allowed to the wrong role, and nothing panicked.

D is today. Unless a case says otherwise, the shares are 50/30/20, the limit 800,000, a cargo 950,000, the price $80 and the capacity 3,000,000, with reports of 150,000 for D−6 to D. A later day was tried by entering the same venture with all its dates moved back.

### Bug
**After a sale, a partner is given a loading window in which its ship is refused, with no warning.**
- **Input.** The shares are 60/40 from D−30 and 30/70 from D−1, and the limit is 500,000. Read the schedule and partner 1's statement. Then report 150,000 a day, just as forecast, enter nothing else, and have partner 1 load 950,000 on a later day of its window.
- **Right answer.** Either the ship is accepted, or the schedule and the statement warn that the turn won't last. README.md says that a cargo "can load from `ready_on`, and has to by `load_by`". The ticket in 39fadfc calls a window in which the ship would be refused a fault, since partners charter ships on those dates. All that decides this case was known on D.
- **What it did.** Cargo 1 is partner 1's from D to D+13, with `agreement_changes_on` and `turn_lost_on` null, and no warning in the summary. The ship is accepted on D, but gets 409 `out_of_turn` on D+1, and `over_limit` on D+2, D+3 and D+13. With an exception, it's recorded as partner 1's breach. Both fields do meet their definitions, and README.md does say that a ship is judged on the day that it loads.

### For the owner to decide
None of these is counted as a bug, but each was seen and could hurt a user. Gaps that the owner settled in 39fadfc aren't repeated.
1. **A statement ignores `on`,** even `on=junk`. Partner 1 loads 800,000 on D−1, and partner 2 loads 200,000 on D. Partner 2's statement with `on=D−1&round=barrel` is dated D and has `would_receive` 8,000,000. On D−1 that was 19,200,000. README.md only offers `on` for `/positions`, but TICKET.md speaks of month-end balances, and says that rounding "works with `on` and `price`". Should a statement take `on`, or refuse it?
2. **A rounded position often isn't the nearest barrel** (the open question in NOTES.md). That affected 22 of 100 drawn replies for three partners, and 60 of 100 for eight equal ones. At 50/25/25, with partner 1 loading 950,002, partners 2 and 3 are each 237,500.50 behind, but would receive 19,000,000 and 19,000,080.
3. **Windows overlap, but ships have to load in order.** Partner 1 has D to D+13, and partner 2 has D+6 to D+19. If partner 1 hasn't yet loaded or passed, partner 2's ship gets `out_of_turn` on D+6, though both are inside their windows.
4. **While nobody is eligible, a statement only gives the first day's reason.** At 60/40 with a limit of 600,000, both partners pass D alone, and the limit drops to 100,000 from D+1. Partner 1 is told that it has no turn for three years, and the only reason given is "this partner has passed that day". Nothing points to the limit.
5. **`daily_production` also replaces the estimate for days that are past.** With the seven reports ending on D−20, the tanks were full on D−6. Asking about a shutdown by `daily_production=0` gives `tanks_full_on` null.
6. **A bill of lading that only looks the same is a new one.** With a sole owner and "BL-1" recorded, the same bill with a zero-width space, a byte order mark or a non-breaking hyphen is accepted, so pasted text could count a ship twice.
7. **A mistyped first report is permanent.** If it's dated a year early, today's gets `day_skipped` until the 364 days between are reported, even once it's corrected to zero.
8. **Changing `ADMIN_TOKEN` doesn't shut out whoever had it.** An admin account that was made with the old token can still issue a lawyer's token, and no route lists the accounts.

# Notes

## Rules that must always hold
1. The amounts by which partners are ahead or behind add up to exactly zero barrels.
2. The next cargo goes to the eligible partner furthest behind. It's never offered to one that's passing, or that it would put further ahead than the agreed limit.
3. A change in ownership affects only oil produced from its effective date onward.
4. Every barrel produced is in the tanks, lost or loaded, once. The tanks never give more than they hold.
5. The schedule never lets the tanks fill without saying so, in whatever order the reports are sent.
6. Only the terminal records oil, and only lawyers change the agreement. No partner reads another's statement, or passes for another.
7. No accepted report, even one sent at the same moment as another, opens a new gap between reported days.
8. A cargo's window never spans an entered change of shares, limit or cargo size without saying so.
9. Entering or withdrawing a pass never changes a position, or the verdict on a loading that's already recorded.
10. Rounded positions are whole numbers that add up to zero, each less than one barrel from the exact one. Rounding never changes whose turn it is.
11. A loading accepted without an exception is no breach once the reports after the last one have come as forecast, if nothing else changed.
12. No ship is refused before `turn_lost_on`, in its window and up to 60 days after `ready_on`, if oil is reported at the schedule's rate, earlier cargoes load on their `ready_on`, and no later one loads.
13. Positions, schedules and statements never ignore a query name.

## Other rules
### The books
- The tanks are one mixed pool, so a cargo or a loss is made of each partner's oil in proportion to what each has in them. A hundredth of a barrel that can't be divided goes to the largest remainder, and then to the partner registered first.
- There are no opening balances. Everyone starts level, and the tanks count as empty before the earliest report, so a venture that's already running has to enter its history.
- A day is Nigeria's (UTC+1). The terminal can't record a day that hasn't begun. Days run from 1950 to 2199.
- Within a day, production counts first, then losses, and then loadings in the order of entry. So a loading that needs its own day's oil has to wait for that day's report. A loss never gets `report_needed`.
- One entry is at most 10 million barrels, a limit or a capacity a billion, and a price $10,000. Oil is recorded even if it exceeds the capacity.
- A correction needs a reason but no exception, and a breach that it causes shows on the statements. Neither a correction nor an exception needs a lawyer's consent. A production report can't be canceled: at zero it's a shutdown, and its day still needs owners.
- Bills of lading and partners' names are kept as they're written, but compared without regard to case, spaces at either end, or how an accent was typed. "BL-1" and "BL 1" differ.

### The agreement and passes
- Ownership and terms may be backdated. Everything from the effective date is worked out again, which can show a past loading as out of turn, or clear a breach. Of two entries with the same date, the later one applies. A partner that a change leaves out has no share.
- A pass needs no ownership or terms. A withdrawn one is still listed with the `through` that was entered, and who recorded and withdrew it, and when. One that's already over can be withdrawn, which frees no day.

### The turn
- The turn goes by the standard cargo size, or by the whole stock if that's less. If nobody is eligible for that, it goes by the real size. A tie goes to the partner that has produced more so far, and then to the one registered first. A loading of any size needs the turn, and a partner that's still furthest behind afterward keeps it.
- A partner with no share can't pay oil back, so it's only eligible if the whole cargo is covered by oil that it has produced and not yet taken. With less than a standard cargo left, it's refused even its own oil while another partner is eligible. A buyer is eligible before it has produced any, and a seller that has loaded all that it produced still bears some later losses.
- If nobody is eligible, nobody is given the cargo, even if the tanks will fill.
- A loading keeps who was passing on its day when it was recorded, even if it's corrected to zero and back. To mend its day or partner, correct it to zero and enter it again. That makes a new loading, which is judged by the passes as they then stand, and goes last in its day. So another partner's loading from that day can show as out of turn, until it's entered again too.

### The forecast and its warnings
- The schedule and statements need a tank capacity, and ownership and terms that are in force today. The forecast expects no losses, follows future ownership and terms, and may put several cargoes on one day. It fills the days since the last report too, so `tanks_full_on` can be in the past, and a loss or a loading since that report makes room from the day after its own. A statement looks 1,096 days ahead.
- A window has no end if `load_by` is null, and a warning's day may be after the schedule's `through`.
- `turn_lost_on` is the earlier of two days in the window. If they're the same, the summary blames the pass.
  - One is the first day after `ready_on` on which the partner is passing, or one that would have had the cargo but for its own pass no longer is. That goes by the figures when the cargo is ready, with everyone else's passes left standing. Passes with no day between them count as one.
  - The other is the first on which the partner would be refused that day's standard cargo, on rule 12's assumptions, or the tanks wouldn't hold one. Oil that the schedule shuts in before `ready_on` never comes.
- `agreement_changes_on` doesn't count a pass or a new price alone, or an entry that's withdrawn, is replaced, or repeats what's in force. `close_to` goes by the exact positions when the cargo is ready.
- A summary's warnings come in this order: a lost turn, a partner within a barrel, missing reports, and the agreement. A canceled loading brings no warning of missing reports.

### Balances
- A settlement values the position alone, and the partner's oil in the tanks stays its own. It can't be recorded as paid, so a partner that has left keeps any position that's too small for a cargo. Each is rounded by itself, with half a cent going to the even one, so together they can be a few cents from zero.
- With `round=barrel`, a position goes to the nearest barrel, and a half away from zero. If those add up to more than zero, the ones that were rounded up the most each go down a barrel, until the sum is zero, and the reverse if it's less. In a tie, the partner registered first is moved. That only applies to each `position` in `/positions`, and to a statement's `figures.position`, first sentence and settlement. They're still written with two places.
- A statement is private, but it's no secret, since any account can read the records that it's worked out from.

### Replies and refusals
- A scheduled cargo, a statement's `turn` and a past cargo each list who is `passing`. That and `close_to` have partners' ids, ascending.
- The schedule has `reported_through` too. That's null if there are no reports, and doesn't depend on `on`.
- A partner that's barred in several ways gets `no_share` first, then `over_limit`, and then `passed`, in a refusal, a breach or `waits_for`. Those come before `out_of_turn`.
- A loading gets `report_needed` if `entitled` or `breach` would change, and the message names the first missing day. That comes before a breach, but after `out_of_order` and the refusals that nothing overrides.
- `day_skipped` comes after any other refusal, such as `future_day`, `already_reported` or `no_owners`. For a report, its message gives the first and last days reported. For a schedule or a statement, it names the earliest skipped day.
- A pass gets 400 `past_day` if it begins before today, then 400 `ends_before_start`, and then 409 `already_passed` if it shares a day with another of the partner's that isn't withdrawn.
- `unknown_name` gives the first such name as its `field`, even if that has no value. It comes after 401 and 403, and before a wrong value. Any `round` but `barrel` gets 400 with the `field` `round`, even an empty one, though an empty `on` or `price` counts as left out.

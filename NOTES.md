# Notes

## Rules that must always hold
1. The amounts by which partners are ahead or behind add up to exactly zero barrels, even when they're rounded.
2. The next cargo goes to the eligible partner furthest behind, and never to one that's passing.
3. A change in ownership affects only oil produced from its effective date onward.
4. No partner is offered a cargo that would put it further ahead than the agreed limit.
5. Every barrel produced is in the tanks, lost or loaded, once. The tanks never give more than they hold.
6. The schedule never lets the tanks fill without saying so, in whatever order the reports are sent.
7. Only the terminal records oil, only lawyers change the agreement, and no partner reads another's statement.
8. No accepted report, even one sent at the same moment as another, opens a new gap between reported days.
9. A cargo's window never spans an entered change of shares, limit or cargo size without saying so.
10. Entering or withdrawing a pass never changes a position, or the verdict on a loading that's already recorded.
11. No partner can pass for another.
12. A rounded position is a whole number, less than one barrel from the exact one.
13. Rounding never changes whose turn it is.
14. A loading accepted without an exception is no breach once its missing reports have come as forecast, if nothing else changed.
15. No ship is refused before `turn_lost_on`, in its window and up to 60 days after `ready_on`, if oil is reported at the schedule's rate, earlier cargoes load on their `ready_on`, and no later one loads.
16. Positions, schedules and statements never ignore a query name.

## Other rules
- Oil still in the tanks belongs to somebody, so a partner's *position* is what it has loaded, minus its own part of every cargo that anyone has loaded. The tanks are one mixed pool, so a cargo or a loss is made of each partner's oil in proportion to what each has in them.
- A partner is eligible if it isn't passing that day, and would be no further ahead than the limit once it had loaded a standard cargo. One with no share can't pay oil back, so the whole cargo also has to be covered by oil that it has produced and not yet taken.
- A ship that was loaded out of turn, past the limit or on a day that its partner has passed is refused unless the terminal gives a written `exception`. It then counts, and every statement shows the breach. Neither an exception nor a correction needs a lawyer's consent.
- If nobody is eligible, nobody is given the cargo, even if the tanks will fill. The schedule says when they will, so that the lawyers can raise the limit.
- The lawyers enter a settlement's price with the limit. A settlement is only valued, and can't be recorded as paid, so a partner that has left keeps any position that's too small for a cargo.
- Ownership and terms may be backdated. Everything from the effective date is worked out again, which can show a past loading as out of turn, or clear a breach from every statement. Only who was passing for each loading stays as it was recorded.
- There are no opening balances. Everyone starts level, and the tanks count as empty before the earliest report, so a venture that's already running has to enter its history.
- A partner that has sold up gets no last part cargo ahead of the others. With less than a standard cargo left, it's refused even its own oil while another partner is eligible, and a buyer is eligible before it has produced any. A seller that has loaded all that it produced still bears some later losses.
- A loading that's entered again to mend it goes last in its day. So another partner's loading from that day can show as out of turn, until that's canceled and entered again too.
- The admin is trusted with every role. It can issue itself any account's token, and so act in that name.
- A day is Nigeria's (UTC+1). The terminal can't record a day that hasn't begun. Days run from 1950 to 2199.
- Within a day, production counts first, then losses, and then loadings in the order of entry. So a loading that needs its own day's oil has to wait for that day's report.
- One entry is at most 10 million barrels, a limit or a capacity a billion, and a price $10,000.
- A hundredth of a barrel that can't be divided goes to the largest remainder, and then to the partner registered first. Each settlement is rounded by itself, so together they can be a few cents from zero. With `round=barrel` they come to exactly zero.
- If the nearest whole barrels add up to more than zero, the positions that were rounded up the most each go down a barrel, until the sum is zero. If it's less, those that were rounded down the most go up. In a tie, the partner registered first is moved. A statement has the same rounded position as `/positions`.
- An empty `round=` gets 400 like any other wrong value, though an empty `on` or `price` counts as left out, on the route that takes it.
- A tie for a cargo goes to the partner that has produced more so far, and then to the partner registered first.
- The turn goes by the standard cargo size, or by the whole stock if that's less. If nobody is eligible for that, it goes by the real size. A loading of any size needs the turn, and a partner that's still furthest behind afterward keeps it.
- A loading that's dated before one already recorded needs an exception.
- A correction needs a reason but no exception. A breach that it causes shows on the statements. To mend a loading's day or partner, correct it to zero and enter it again. A production report can't be canceled: at zero it's a shutdown, and its day still needs owners.
- Bills of lading and partners' names are kept as they're written, but compared without regard to case, spaces at either end, or how an accent was typed. "BL-1" and "BL 1" differ.
- Of two ownership changes, or two sets of terms, with the same date, the one entered later applies. A partner that a change leaves out has no share.
- A settlement values the position alone. The partner's oil in the tanks stays its own.
- The forecast is the average of the last seven production reports, with no losses. It also fills the days since the last report, so `tanks_full_on` can be in the past. A loss or a loading since that report makes room from the day after its own. Report a shutdown as zero barrels.
- The schedule is a forecast, and reserves nothing. It follows future ownership and terms, may put several cargoes on one day, and ends early at 1,000 offers. A statement looks 1,096 days ahead.
- The schedule and statements need a tank capacity, and ownership and terms that are in force today. Oil is recorded even if it exceeds the capacity.
- A loading that's corrected to zero and then back again is the same loading, so it keeps who was passing for it. Only one that's entered again is judged by the passes as they then stand.
- Passes that follow one another with no day between count as one for `turn_lost_on`. Whether a partner would have had a cargo but for its own pass goes by the figures when that cargo is ready, with everyone else's passes left standing.
- For `turn_lost_on`, oil that the schedule shuts in before `ready_on` never comes, and a ship also counts as refused if a new cargo size is more than the tanks hold that day.
- A withdrawn pass is still listed with the `through` that was entered. One that's already over can be withdrawn, which frees no day.
- Every account can read the joint records, positions and schedule.

# Whose Cargo Is Next

An HTTP service, on Postgres, that tracks how much jointly produced oil each partner has taken, and decides who is entitled to the next tanker load.

A partner's **position** is the oil that it has loaded, minus its own part of every cargo that anyone has loaded. It's positive if the partner is ahead. The next cargo goes to the partner furthest behind, among those that haven't passed that day, and that it wouldn't put past the agreed limit. No balance is stored: each answer is worked out from the records. NOTES.md has the finer rules.

## Running it
Build it with `stet build`, which writes tmp/main. It needs Postgres 14 or later, and creates its own tables.

    export ADMIN_TOKEN=$(openssl rand -hex 16)
    kit/bin/with-database tmp/main &

That uses a development database. For a real one, set `DATABASE_URL` and run the program itself. It listens on `HOST` and `PORT` (127.0.0.1:8080), and `HOSTS` lists the names that it answers to. Once it's up, this sets up a venture and loads its first cargo:

```sh
api() { token=$1 path=$2; shift 2; curl -s "127.0.0.1:8080$path" -H "Authorization: Bearer $token" "$@"; echo; }
new_token() { api "$ADMIN_TOKEN" "/accounts/$1/token" -X POST | cut -d'"' -f4; }
today=$(TZ=WAT-1 date +%F)

api "$ADMIN_TOKEN" /accounts --json '{"name": "Ada", "role": "lawyer"}'
api "$ADMIN_TOKEN" /accounts --json '{"name": "Terminal", "role": "terminal"}'
lawyer=$(new_token 2) terminal=$(new_token 3)

api "$lawyer" /partners --json '{"name": "Abia Oil"}'
api "$lawyer" /partners --json '{"name": "Bonny Energy"}'
api "$lawyer" /ownership --json '{"effective_on": "2026-01-01",
  "shares": [{"partner_id": 1, "percent": 60}, {"partner_id": 2, "percent": 40}]}'
api "$lawyer" /terms --json '{"effective_on": "2026-01-01",
  "limit_ahead": 600000, "cargo_size": 950000, "settlement_price": 78.50}'

api "$terminal" /tanks -X PUT --json '{"capacity": 3000000}'
api "$terminal" /production --json '{"day": "'$today'", "barrels": 1000000}'
api "$terminal" /loadings --json '{"day": "'$today'", "partner_id": 1, "barrels": 950000, "bill_of_lading": "BL-1"}'

api "$lawyer" '/schedule?days=30&daily_production=150000'
api "$lawyer" /partners/2/statement
```

The statement begins "Bonny Energy is 380,000.00 barrels behind. Its turn is cargo 1 in the schedule", and values a settlement at $29,830,000.

**Guard `ADMIN_TOKEN`, since changing it doesn't shut out whoever had it.** An admin account that was made with the old one still works, and can issue any other's token. No route lists the accounts, so after a leak, issue a new token for every id in the database's `account` table but the first.

## Routes
Bodies are JSON. Barrels and US dollars have up to 2 decimal places, and percentages up to 6. "Any" is any account. A field with `?` is optional.

| Route | Role | What it takes or gives |
|-|-|-|
| `POST /accounts` | admin | `name`, `role` (`terminal`, `lawyer`, `partner` or `admin`), and for a partner its `partner_id` |
| `POST /accounts/:id/token` | admin | Gives a new bearer token, and ends the last one. Account 1 gets 409, since its token is `ADMIN_TOKEN`: change that and restart |
| `POST /partners` | lawyer | `name` |
| `POST /ownership` | lawyer | `effective_on`, and `shares` of `partner_id` and `percent` that add up to 100 |
| `POST /terms` | lawyer | `effective_on`, `limit_ahead`, `cargo_size`, `settlement_price` |
| `DELETE /ownership/:id`, `/terms/:id` | lawyer | Withdraws a mistaken entry, which stays on the list |
| `POST /partners/:id/passes` | that partner, lawyer | `from`, `through`: the days that it has no ship, both included |
| `DELETE /passes/:id` | lawyer | Withdraws a pass from today on. It stays on the list |
| `PUT /tanks` | terminal | `capacity` |
| `POST /production`, `/losses` | terminal | `day`, `barrels` |
| `POST /loadings` | terminal | `day`, `partner_id`, `barrels`, `bill_of_lading`, `exception?` |
| `POST /movements/:id/corrections` | terminal | `barrels`, `reason`. Zero cancels a loss or a loading |
| `GET /partners`, `/ownership`, `/terms`, `/passes`, `/movements`, `/corrections` | any | A page of `items`. Pass its `next` as `after`. `/movements` takes `from?` |
| `GET /positions` | any | The stock and each partner's figures, at the end of the day `on?`. It takes `round?` |
| `GET /schedule` | any | The cargoes of the next `days?` (90, and at most 1096), at `daily_production?` |
| `GET /partners/:id/statement` | that partner, lawyer | Its figures, its `turn`, each cargo that it `waits_for` and why, its `settlement` at `price?`, and the `past_cargoes`. It takes `round?` |
| `GET /healthz` | public | Whether the server is up |

`/positions`, `/schedule` and statements refuse a query name that isn't listed for them, even if it has no value. It gets 400 `unknown_name`, with the first such name as its `field`. That comes after 401 and 403, and before a wrong value. **A statement is always today's,** so use `/positions?on=` for an earlier balance. The other routes ignore a name that they don't take.

**Check `reported_through` before you sign a balance.** `/positions`, the schedule and statements all have it. It's the last day whose production is reported, whatever `on` is, or null if there's none. The reports up to a loading's day decide whose oil it took. So if a loading that isn't canceled is dated after it, every summary says "Production is only reported through …, so this position may change." A correction or a backdated entry can move a position too, and nothing warns of that.

A scheduled cargo can load from `ready_on`, and has to by `load_by`, or the tanks overflow. If the schedule can't prevent that, it gives `tanks_full_on` and the barrels that would be `shut_in`. `nobody_eligible_on` is the first day that a cargo has no taker.

- **Windows overlap, but ships have to load in order.** One that comes before an earlier cargo has loaded or been passed can get `out_of_turn`, even inside its own window.
- **After a shutdown, `load_by` can be weeks too late.** The forecast is the average of the last seven reports, so it stays low for a week after the wells restart. Ask `/schedule` with the real `daily_production`. A statement neither shows its rate nor takes another.
- **`daily_production` also applies to past days that have no report.** So asking about a shutdown with 0 can hide that the tanks are already full.
- **While nobody is eligible, `waits_for` only gives the first day's reason,** though another may take its place. If a pass has ended and there's still no turn, look at the limit.

**Production reports can't skip a day.** Once there's a report, another is only accepted for the day directly before or after a reported day, and a report of zero counts. Any other gets 409 `day_skipped`, whose message gives the first and last days reported, unless `future_day`, `already_reported` or `no_owners` applies. A loss doesn't have to wait for a new report, and nor do most loadings. **Check the first report's day, since it can't be changed afterward.** Its barrels can be corrected, but every day between it and a later or earlier report has to be reported too.

An older database may already have skipped days. Until they're all reported, the schedule and statements get 409 `day_skipped`, after their other refusals, with a message that names the earliest. Everything else works meanwhile. **Reporting such a day can still change a loading's verdict,** since a loading only waits for the reports after the last one.

A loading is refused with 409 and the `code` `out_of_turn`, `over_limit`, `no_share`, `passed` or `out_of_order`, unless it has an `exception` that says what happened. Nothing overrides `not_enough_oil`, `no_owners`, `no_terms` or `already_reported`. A write that's sent again with the same `Idempotency-Key` header is only done once, apart from a request for a token.

**Type a bill of lading, and don't paste it.** Case and spaces at either end are ignored, but one with an invisible character or another kind of hyphen counts as new, so a ship could be counted twice.

**A loading may have to wait for its day's report.** One that's dated after the last report is judged twice: by the records, and as if each day since, through its own, were reported at the forecast's rate. If `entitled` or `breach` would differ, it gets 409 `report_needed`, whose message names the first missing day. Send the reports, and then the loading again. `out_of_order` and the refusals that nothing overrides come first. With an `exception` it's recorded at once, and its verdict may change when the reports come. So may any verdict, if they differ from the forecast.

## Warnings
A cargo's partner is the one entitled on `ready_on`, but a ship is judged on the day that it loads. So each cargo, and a statement's `turn`, has these fields. A cargo's window runs from `ready_on` through `load_by`, and has no end if that's null. A day in it may be after the schedule's `through`.

- **`turn_lost_on`** is the earlier of two days in the window, or null if there's neither.
  - The first after `ready_on` on which the partner is passing, or one that would have had the cargo but for its own pass no longer is. The summary then says "Because of a pass, this turn may be lost on …", even if the other day is the same.
  - The first on which the partner would be refused that day's standard cargo, if oil is reported at the schedule's rate, earlier cargoes load on their `ready_on`, and no later one loads. The summary then says "On the forecast, this turn is lost on …". It can be `ready_on` itself, if oil has left since the last report, because the missing reports will change whose oil that was.
- **`close_to`** has the ids, ascending, of the other partners that are eligible for the cargo, and whose exact positions are less than one barrel from its partner's when it's ready. A hundredth of a barrel can swap such turns, if an earlier ship just loads a day late. If there are any, the summary says "Another partner is within a barrel, so an earlier ship may change this turn." It's empty for the schedule's first cargo.
- **`agreement_changes_on`** is the window's first day on which the shares, the limit or the cargo size in force differ from those on `ready_on`, or null. A pass or a new price alone doesn't count, and nor does an entry that's withdrawn, is replaced by a later one with the same date, or repeats what's in force. The summary ends by saying so.

A summary's warnings come in this order: a lost turn, a partner within a barrel, missing reports, and the agreement.

**Read the schedule again after each loading, above all after a sale.** The warnings reserve nothing, and a ship can be refused without one:
- Nobody can know when an earlier ship will load, or how much. One that loads later in its window, or takes another size, can move the turns after it. After a sale it can move the positions by far more than a barrel, since each day's oil changes whose oil a cargo is made of.
- So can a loss, a report that differs from the forecast, or anything else that's entered later.
- `close_to` only compares positions, so it doesn't warn of a partner that's just inside or outside the limit.
- The forecast is only searched for 60 days after `ready_on`, and only for a standard cargo. A null says nothing of later days, or of another size.
- It takes each day's report to be in. Until then, a ship may get `report_needed` or `not_enough_oil`.

## Passes
A partner with no ship can **pass** on some days, so that the next in line can load. It isn't eligible on those days, but it keeps its position, and so its claim to the oil. In the example above, Bonny's cargo is next. Here the lawyers raise the limit so that Abia can take another, and enter a pass for Bonny, as Bonny's own account also could:

```sh
api "$lawyer" /terms --json '{"effective_on": "'$today'",
  "limit_ahead": 800000, "cargo_size": 950000, "settlement_price": 78.50}'
api "$lawyer" /partners/2/passes --json '{"from": "'$today'", "through": "'$(date -d "$today + 9 days" +%F)'"}'
api "$lawyer" '/schedule?days=14&daily_production=150000'
```

The cargo that's ready in 6 days is now Abia's, with `passing` [2] and a `turn_lost_on` 10 days from today. Bonny gets the one after it.

- **Entering one** needs no ownership or terms. It gets 400 `past_day` if it begins before today, then 400 `ends_before_start`, and then 409 `already_passed` if it shares a day with another of the partner's that isn't withdrawn. A pass lifts nobody's limit, and it's accepted even if the tanks will then fill, so look at the schedule afterward.
- **Only a lawyer can withdraw one,** since others charter ships on it. That frees its days from today on, and earlier days stay passed. `GET /passes` gives each one's `id`, `partner_id`, `from` and `through`, and who recorded or withdrew it and when.
- **A loading** is judged by who was passing on its day, as that stood when it was recorded. No later pass, withdrawal or correction changes who that was, but a loading that's canceled and entered again is a new one. **A ship that has to wait for its day's report is judged by the passes as they stand when it's recorded,** and not when it sailed. So before you withdraw a pass, or enter one for today, check that every ship that has sailed is recorded. A passing partner's own loading gets `passed`, which comes after `no_share` and `over_limit`, and before `out_of_turn`.
- **`passing`** has the ids, ascending, of the partners passing for a scheduled cargo, a statement's `turn` or a past cargo. In `waits_for`, the reason `passed` also comes after `no_share` and `over_limit`.

## Whole barrels
Add `round=barrel` to `/positions` or a statement to get positions in whole barrels, as in `/positions?on=2026-12-31&round=barrel` or `/partners/2/statement?price=78.50&round=barrel`. Any other value gets 400, with the `field` `round`.

A position goes to the nearest barrel, and a half away from zero. It's still written with two places, so −285,000.72 becomes −285,001.00. That applies to each `position` in `/positions`, and in a statement to the `position` in its `figures`, the summary's first sentence, where zero is "level", and the `settlement`, which is the whole barrels times the price. Everything else stays exact, and nothing is stored. The turn goes by the exact positions, so a partner that's "level" may still wait for one that's further behind.

**Rounded positions still add up to zero, so one may not be the nearest barrel.** If the nearest barrels don't add up, as few positions as it takes are rounded the other way, starting with the closest to a half, and in a tie with the partner registered first. So 475,000.50, −285,000.30 and −190,000.20 become 475,000.00, −285,000.00 and −190,000.00. At 475,001.00, the first partner would pay for a barrel that nobody is paid for. A statement has the same figure as `/positions`. This is common, and more so with many partners. Two equal positions can then be a barrel apart, and differ from what you'd get by hand.

## How it's checked
### Proved
These hold for every input on which the calculation finishes. A sum too large for 64 bits, or a history that the database wouldn't allow, such as one with no shares, panics and ends the request.

**The books**
- The positions add up to exactly zero, at every step of the books or a forecast, and in the figures that `/positions` returns. Production and losses move nobody's position.
- The stock is production minus losses and loadings. All of it is somebody's, and nobody has less than none in the tanks.
- Each partner's figures for a day come from every movement up to that day, once each and in order. Production is divided by the shares in force on its day, and a loss or a cargo by each partner's oil in the tanks, to within a hundredth of a barrel.
- Entering or withdrawing a change in ownership leaves every partner's figures for each earlier day as they were. If nothing has been produced since its date, it changes none of their barrels, even where the oil was lost or loaded later.
- As long as everyone's barrels stay the same, new shares can't move a cargo between two partners that are eligible for it either way. They can change who is eligible, as a partner joins or leaves, and oil that's produced under them can move the turn.
- In `/positions` and a statement, `reported_through` is the last day that has a report, and is null only if none has.

**Real loadings**
- Each is judged by the books just before it, the agreement on its day, and who was passing when it was recorded. A passing partner isn't eligible.
- The turn goes to the partner furthest behind among those eligible for a standard cargo, or for the whole stock if that's less. The loading's real size only decides the turn if there are none. Ties go as NOTES.md says.
- A loading is a breach exactly when its partner didn't have the turn, or wasn't eligible for what it took.
- Without an exception, a loading is only accepted if it's the latest and has no breach. A partner that loads a standard cargo in its turn isn't found in breach, as long as the books before it, its day's agreement and who is passing stay the same. A late or corrected entry can change the verdict.
- A loading is also only accepted without an exception if the latest cargo would still have no breach, once each day from the last report through its own was reported at the forecast's rate. That no other loading is told to wait is only tested.

**The schedule**
- Each cargo is of the standard size, and goes to the eligible partner furthest behind on its `ready_on`, if each earlier cargo loads as soon as it's ready. It has no taker only if nobody is eligible. It puts nobody past the limit, and never goes to a partner that's passing that day.
- That holds for `ready_on` alone, and by the positions as they're now recorded. The turn may not last until `load_by`.
- `tanks_full_on` is the first day that the tanks overflow, if oil comes at the forecast's rate, each loss or loading since the last report leaves on its own day, and each cargo loads on its `ready_on`. It's missing only if they don't overflow by `through`, and then nothing is shut in.
- On that forecast, tanks that haven't overflowed by today won't do so later in the schedule, if every cargo has a taker and they can hold a cargo plus a day's oil. That's only proved if they can do so for every cargo size that the lawyers have entered and not withdrawn, even an old one.
- A day's offers leave a whole cargo in the tanks only if nobody may take it, or the schedule has reached its 1,000 offers.
- No cargo counts on more oil than the forecast gives, or on estimated oil that the tanks had no room for that day. If no oil is shut in, `load_by` is the last day with room, given that the earlier cargoes have loaded.
- In the reply, each cargo's `agreement_changes_on` is the first day of its window on which the shares, the limit or the cargo size differ from those on `ready_on`, and is null only if there's none. The same holds for a statement's turn.
- Each of the two searches for `turn_lost_on` finds the first day of its kind, and finds none only if there's none. One is for a day on which the partner is passing, or one that would have had the cargo but for its own pass no longer is. The other adds each day's oil to the books that it's given, and stops once the tanks lack a standard cargo or the partner isn't next for it. Which books and days it's given, and taking the earlier answer, are only tested.
- `close_to` has just the other eligible partners that are less than a barrel from the cargo's own, and nobody for the first cargo.
- The schedule covers all the days asked for, unless it reaches 1,000 offers. Working it out only fails for lack of ownership or terms, though a request also needs a tank capacity.
- No schedule or statement is made from records that skip a day between two reports. The search for such a day finds the earliest, and only one that was really skipped.

**A statement**
- The reason that it gives for waiting for a cargo is true of that cargo.
- Its past cargoes show every loading's breach, and their running total comes to the position that all the movements give.
- A settlement is the position times the price, to the nearest cent. Only those ahead pay, and only those behind receive.

**Whole barrels**
- Each rounded position is a whole number, less than one barrel from the exact one, and together they add up to exactly zero. Without rounding, each is exact.
- Each is the nearest barrel, with a half going away from zero, whenever those add up to zero. When they don't, moving a barrel from one partner to another couldn't make the total rounding error smaller.
- A settlement of whole barrels is exactly their number times the price.
- Only `/positions` and statements use the rounding. The books, the turn and the schedule are worked out without it.

**Where the proofs stop.** They cover the calculations, and can't see what a SQL statement does, such as leaving out withdrawn entries. Apart from the sums in `/positions`, `reported_through` and `agreement_changes_on`, it's only tested that a request hands each calculation the right day, partner, position and price, and shows its answer in the reply. That includes picking a statement's `turn` and `waits_for` from the schedule, and wording its summary. The ownership rule compares two histories with the same partners.

### Checked at run time
- A write that could spoil the history works through all of it before it commits, and is refused if the tanks would ever give more than they held, or a movement would have no owners or terms. Each such handler is proved to make that check after any write by `execute`, `execute_one` or `must_change`, but a write that was added in another way wouldn't be noticed. A new handler doesn't compile until it's listed in src/main.stet.
- A production report is checked against all the others before it commits. It's proved to be kept only if it's the first, or next to a reported day, in the records that its transaction read.
- The database refuses shares that don't add up to 100%, a second production report for a day, a bill of lading that's repeated exactly, and two passes of one partner that share a day, unless one is withdrawn.

### Only tested
That leaves reading and writing the database, storing who was passing with a loading, that a pass or its withdrawal changes no position or recorded verdict, that no partner can pass for another, the forecast's rate, finding what has left since the last report, which hundredth goes to whom, who is moved by a barrel in a tie, that a rounded statement agrees with `/positions` and keeps its turn and its other figures, registering a partner partway through, that a valid request is accepted, that a bill or a name in another spelling is refused, the rest of the replies, roles, retries and races.
- **An exact model,** src/model.tests, takes generated steps beside the server: production, losses, loadings of several sizes, exceptions, corrections, passes, withdrawals, new terms and partners, backdating and restarts. Each refusal's code, the positions, the schedule and a statement's figures have to match after every step, with and without `round`. It's also run on future shares and terms that replace, repeat and undo each other, and on passes that meet, overlap and are withdrawn. A second model, in floats, bounds the rounding.
- **Reports in drawn orders,** on top of an older database's, never open a gap or leave a day's oil out of a schedule. Two first reports are also sent at once.
- **Loadings before their reports,** in drawn ventures, are told to wait, or get the same answer as they do once the reports have come as forecast. Those reports only move a position whose summary warned of it.
- **A scheduled ship** is sent on each day of its window, in drawn ventures where all goes as forecast. It's never refused before `turn_lost_on`, and unless somebody passes, it's refused on that day.
- **Late ships** among equal partners, with no sale, only move a turn to a partner that its `close_to` named.
- **Passes sent at once** with each other or with a loading, and a withdrawal or a report with a loading, end as if one came first.
- **Roles** are tried on every route that the server has. A new route fails that test if a role that isn't listed for it can write through it, or if the admin, the terminal or a stranger can read it. No reply to a partner may have another's statement summary. A statement is private, but it's no secret, since any account can read the records that it's worked out from.
- **Drawn queries** never have a name ignored by `/positions`, `/schedule` or a statement.
- Generated sequences of requests never get a 500.
- test/long_history.py runs the built server on 50 years of records for 20 partners, where a request takes about 0.2 s. A schedule of 1,000 cargoes takes 0.3 s, or 0.4 s with 5,000 passes, or 1.3 s with a new price entered for every day until 2199.

## The code
The rules use no database: src/ledger.stet, agreement.stet, passes.stet, turn.stet, books.stet, reported.stet, schedule.stet, window.stet and rounding.stet. books_rules.stet and schedule_rules.stet define the terms that the claims use, and src/proofs/ has lemmas. src/records.stet reads the history for them, access.stet says who may do what, and database.stet has the tables. Most of the other files are routes.

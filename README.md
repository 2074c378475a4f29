# Whose Cargo Is Next

The partners in a Nigerian oil venture each own a share of every day's production, which flows into one set of tanks. A tanker takes a whole cargo for just one partner. That partner then has more than its share of what has been shipped, so it's **ahead**, and the others are **behind** until their own ships load. This HTTP service keeps count, and decides whose cargo is next.

- **The terminal** records each day's production, any loss from the tanks, and each ship's loading.
- **The lawyers** enter the shares and the terms, which are the size of a standard cargo, a limit on getting ahead, and the price for settling in cash.
- **The partners** read a schedule of the coming cargoes. Each also gets a statement, which says why its turn falls where it does, and what a settlement would be worth.

A partner's **position** is the oil that it has loaded, minus its own part of every cargo that anyone has loaded. It's positive if the partner is ahead, and the positions always add up to zero. The next cargo goes to the eligible partner that's furthest behind. A partner isn't eligible if the cargo would put it past the limit, if it has no share and too little oil left, or if it has **passed** that day because it has no ship.

No balance is stored, so every answer is worked out from the records. NOTES.md has the finer rules.

## Try it
You need Stet, Postgres 14 or later, curl and GNU date. This starts the server on a development database, which the example expects to be empty:

```sh
export ADMIN_TOKEN=$(openssl rand -hex 16)
stet run &
until curl -sf 127.0.0.1:8080/healthz; do sleep 1; done
```

In the same shell, set up a venture of two partners, report a week's production, and load the first cargo:

```sh
api() { token=$1 route=$2; shift 2; curl -s "127.0.0.1:8080$route" -H "Authorization: Bearer $token" "$@"; echo; }
new_token() { api "$ADMIN_TOKEN" "/accounts/$1/token" -X POST | cut -d'"' -f4; }
day() { TZ=WAT-1 date -d "$1 days" +%F; }

api "$ADMIN_TOKEN" /accounts --json '{"name": "Ada", "role": "lawyer"}'
api "$ADMIN_TOKEN" /accounts --json '{"name": "Terminal", "role": "terminal"}'
lawyer=$(new_token 2) terminal=$(new_token 3)

api "$lawyer" /partners --json '{"name": "Abia Oil"}'
api "$lawyer" /partners --json '{"name": "Bonny Energy"}'
api "$lawyer" /ownership --json '{"effective_on": "'$(day -30)'",
  "shares": [{"partner_id": 1, "percent": 60}, {"partner_id": 2, "percent": 40}]}'
api "$lawyer" /terms --json '{"effective_on": "'$(day -30)'",
  "limit_ahead": 800000, "cargo_size": 950000, "settlement_price": 78.50}'

api "$terminal" /tanks -X PUT --json '{"capacity": 3000000}'
for n in $(seq -6 0); do
  api "$terminal" /production --json '{"day": "'$(day $n)'", "barrels": 150000}'
done
api "$terminal" /loadings --json '{"day": "'$(day 0)'", "partner_id": 1, "barrels": 950000, "bill_of_lading": "BL-1"}'

api "$lawyer" '/schedule?days=14'
api "$lawyer" /partners/2/statement
```

Abia's cargo was 40% Bonny's oil, so Bonny's statement begins "Bonny Energy is 380,000.00 barrels behind", and values a settlement at $29,830,000. The schedule and the statement both give Bonny the next cargo, which is ready in six days.

Now suppose that Bonny has no ship for ten days:

```sh
api "$lawyer" /partners/2/passes --json '{"from": "'$(day 0)'", "through": "'$(day 9)'"}'
api "$lawyer" '/schedule?days=14'
```

That cargo is now Abia's, with a `turn_lost_on` ten days from today, when Bonny is back. Bonny gets the one after it. When you're done, `kill $!` stops the server.

## Using it
Each request carries an account's bearer token, and bodies are JSON. Barrels and US dollars have up to 2 decimal places, and percentages up to 6. Below, a field with `?` is optional. A write that's sent again with the same `Idempotency-Key` header is only done once, apart from a request for a token.

Any account can read the records with `GET /partners`, `/ownership`, `/terms`, `/passes`, `/corrections` and `/movements`, the last of which takes `from?`. Each gives a page of `items`, and you send its `next` as `after` to get more.

### The admin runs the server
`stet build` writes the program to tmp/main. Give it `ADMIN_TOKEN` and `DATABASE_URL`, and it creates its own tables. To use the development database instead, run `kit/bin/with-database tmp/main`. The server listens on `HOST` and `PORT` (127.0.0.1:8080), and `HOSTS` lists the names that it answers to. Anyone can ask `GET /healthz` whether it's up.

| Route | What it takes or does |
|-|-|
| `POST /accounts` | `name`, `role` (`terminal`, `lawyer`, `partner` or `admin`), and for a partner its `partner_id` |
| `POST /accounts/:id/token` | Gives a new token, and ends the last one. Account 1 gets 409, since its token is `ADMIN_TOKEN`: change that and restart |

**Guard `ADMIN_TOKEN`, since changing it doesn't shut out whoever had it.** An admin account that was made with the old one still works, and any admin can issue itself another account's token, and act in that name. No route lists the accounts, so after a leak, issue a new token for every id in the database's `account` table but the first.

### The terminal records the oil
| Route | What it takes |
|-|-|
| `PUT /tanks` | `capacity` |
| `POST /production`, `/losses` | `day`, `barrels` |
| `POST /loadings` | `day`, `partner_id`, `barrels`, `bill_of_lading`, `exception?` |
| `POST /movements/:id/corrections` | `barrels`, `reason`. Zero cancels a loss or a loading |

A loading that breaks the rules gets 409, with the `code` `out_of_turn`, `over_limit`, `no_share` or `passed`. One that's dated before another gets `out_of_order`. If the ship has sailed anyway, send an `exception` that says what happened. The loading then counts, and every statement shows any breach. Nothing overrides `not_enough_oil`, `no_owners`, `no_terms` or `already_reported`.

- **Report every day's production, even if it's zero.** A report that isn't directly before or after a reported day gets 409 `day_skipped`.
- **Check the first report's day, since it can't be changed.** Every day between it and your other reports will have to be reported too.
- **A loading may have to wait for its day's report.** It gets 409 `report_needed` if the reports that are missing since the last one would, on the forecast, change its verdict. Send them, and then the loading again. With an `exception` it's recorded at once, and its verdict may change when they come. So may any verdict, if they differ from the forecast.
- **An older database may have skipped days, and reporting one can still change a verdict,** since no loading waits for those. Until they're all reported, the schedule and statements get 409 `day_skipped`. Everything else works.
- **Type a bill of lading, and don't paste it.** One with an invisible character or another kind of hyphen counts as new, so a ship could be counted twice.

### The lawyers enter the agreement
| Route | What it takes or does |
|-|-|
| `POST /partners` | `name` |
| `POST /ownership` | `effective_on`, and `shares` of `partner_id` and `percent` that add up to 100 |
| `POST /terms` | `effective_on`, `limit_ahead`, `cargo_size`, `settlement_price` |
| `DELETE /ownership/:id`, `/terms/:id` | Withdraws a mistaken entry, which stays on the list |
| `DELETE /passes/:id` | Frees a pass's days from today on. Earlier days stay passed |

**Before you withdraw a pass, or enter one for today, check that every ship that has sailed is recorded.** A ship that has to wait for its day's report is judged by the passes as they stand when it's recorded, and not when it sailed.

### The partners plan their ships
| Route | Who may use it | What it takes or gives |
|-|-|-|
| `GET /schedule` | any account | The cargoes of the next `days?` (90, and at most 1096), at `daily_production?` |
| `POST /partners/:id/passes` | that partner, or a lawyer | `from`, `through`: the days that it has no ship, both included |

A cargo's **window** runs from `ready_on` through `load_by`, after which the tanks would overflow. If the schedule can't prevent that, it gives `tanks_full_on`, and the barrels that would be `shut_in`. `nobody_eligible_on` is the first day that a cargo has no taker.

The cargo goes to the partner that's entitled on `ready_on`, but a ship is judged on the day that it loads. So each cargo has three warnings. A statement's `turn` has them too, and its summary puts them in words.

- **`turn_lost_on`** is the window's first day on which a pass that begins or ends may take the turn away, or on which the ship would be refused if all goes as forecast. It can be `ready_on` itself, if oil has left since the last report, because the missing reports will change whose oil that was.
- **`close_to`** lists the other eligible partners that are less than a barrel from this one. An earlier ship that loads just a day late can swap such turns.
- **`agreement_changes_on`** is the window's first day on which the shares, the limit or the cargo size differ from those on `ready_on`.

**Read the schedule again after each loading, above all after a sale.** It reserves nothing, and a ship can be refused with no warning:
- Windows overlap, but ships have to load in order. One that comes before an earlier cargo has loaded or been passed can get `out_of_turn`, even inside its own window.
- An earlier ship that loads late, or takes another size, can move the turns after it. After a sale, it can move the positions by far more than a barrel.
- A loss, a report that differs from the forecast, or any other later entry can move the turns too.
- `close_to` doesn't warn of a partner that's just inside or outside the limit.
- The forecast is only searched for 60 days after `ready_on`, and only for a standard cargo. A null `turn_lost_on` says nothing of later days, or of another size.
- That search takes each day's report to be in. Until it is, a ship may get `report_needed` or `not_enough_oil`.

**After a shutdown, `load_by` can be weeks too late.** The forecast is the average of the last seven reports, so it stays low for a week after the wells restart. Ask `/schedule` with the real `daily_production`. A statement neither shows its rate nor takes another.

**`daily_production` also applies to past days that have no report.** So asking about a shutdown with 0 can hide that the tanks are already full.

**Look at the schedule after you pass.** A pass lets the next in line load, and you keep your position. But it lifts nobody's limit, and it's accepted even if the tanks will then fill. Only a lawyer can withdraw it, since others charter ships on it. Before you pass for today, check that every ship that has sailed is recorded.

**While nobody is eligible, a statement only gives the first day's reason for waiting,** though another may take its place. If your pass has ended and you still have no turn, look at the limit.

### The partners and lawyers agree on a balance
| Route | Who may use it | What it gives |
|-|-|-|
| `GET /positions` | any account | The stock and each partner's figures, at the end of the day `on?`. It takes `round?` |
| `GET /partners/:id/statement` | that partner, or a lawyer | A `summary`, its figures, its `turn`, each cargo that it `waits_for` and why, its `settlement` at `price?`, and the `past_cargoes`. It takes `round?` |

- **A statement is always today's,** so use `/positions?on=` for an earlier balance. These routes and `/schedule` refuse a query name that they don't take, with 400 `unknown_name`. The other routes ignore one.
- **Check `reported_through` before you sign.** It's the last day whose production is reported. The reports up to a loading's day decide whose oil it took, so if a loading is dated after it, every summary says that the position may change. A correction or a backdated entry can move a position too, and nothing warns of that.
- **`round=barrel` gives whole barrels, but not always the nearest,** because the positions still have to add up to zero. So 475,000.50, −285,000.30 and −190,000.20 become 475,000.00, −285,000.00 and −190,000.00. This is common, and more so with many partners. Two equal positions can end up a barrel apart, and differ from what you'd get by hand.
- **The turn goes by the exact positions.** A partner that's rounded to "level" may still wait for one that's further behind.

## What is proved
`stet prove` shows that these hold for every input on which the calculation finishes. A sum too large for 64 bits, or a history that the database wouldn't allow, ends the request with an error instead. The proofs are about the calculations, and the next two sections cover what's around them.

**The books**
- The positions add up to exactly zero, in the books, in a forecast and in the reply of `/positions`. Production and losses move nobody's position.
- The stock is production minus losses and loadings. All of it is somebody's, and nobody has less than none.
- A day's figures count every movement up to that day, once and in order. Production is divided by its day's shares, and a loss or a cargo by each partner's oil in the tanks, to within a hundredth of a barrel.
- Entering or withdrawing a change in ownership among the same partners leaves every earlier day's figures alone. If nothing has been produced since its date, it changes nobody's barrels at all.
- While everyone's barrels stay the same, new shares can't move a cargo between two partners that are eligible either way.
- In `/positions` and a statement, `reported_through` is the last day that has a report.

**Loadings**
- Each is judged by the books just before it, its day's agreement, and who was recorded as passing. It's a breach exactly when its partner didn't have the turn, as NOTES.md defines that, or wasn't eligible for what it took.
- Without an exception, a loading is only accepted if it's the latest, has no breach, and would still have none once the missing reports came as forecast.
- A standard cargo that's loaded in its turn is no breach, unless a late or corrected entry changes what it's judged by.

**The schedule,** if oil comes at its rate, and each cargo loads on its `ready_on`
- Each cargo is of the standard size, and goes to the eligible partner furthest behind. It has no taker only if nobody is eligible. That holds for `ready_on` alone, and starts from the positions as they're now recorded.
- No cargo counts on more oil than the forecast gives, or on estimated oil that the tanks had no room for. If no oil is shut in, `load_by` is the last day with room.
- `tanks_full_on` is the first day that the tanks overflow. If it's null, they don't overflow in the schedule, and nothing is shut in.
- Tanks that haven't overflowed by today won't do so later, if every cargo has a taker and they can hold a cargo plus a day's oil. The proof needs that room for every cargo size that's entered and not withdrawn, even an old one.
- Until it reaches 1,000 offers, the schedule covers all the days asked for, and leaves no cargo in the tanks that somebody may take. The calculation is only refused for lack of ownership or terms.
- No schedule or statement is made from records that skip a day between two reports, and the search for such a day finds the earliest.

**Warnings**
- In the schedule's reply and in a statement's, `agreement_changes_on` is the day described above, and is null only if there's none.
- The search for `close_to` finds just the partners described above, and nobody for the first cargo.
- `turn_lost_on` comes from two searches, one of the passes and one of the forecast. Each finds the first such day among those that it's given. That the field itself is right is only tested.

**Statements and whole barrels**
- The reason that's given for waiting for a cargo is true of that cargo.
- The past cargoes show every breach, and their running total comes to the position that all the movements give.
- A settlement is the position times the price, to the nearest cent, and is exact for whole barrels. Only those ahead pay, and only those behind receive.
- Rounded positions are whole numbers that add up to zero, and each is less than a barrel from the exact one. They're the nearest barrels whenever those add up. Otherwise, moving a barrel between two partners couldn't make the total error smaller.
- The books, the turn and the schedule never use the rounding.

## What is checked on every write
- A write that could spoil the history works through all of it before it commits. It's refused if the tanks would ever give more than they held, or if a movement would have no owners or terms. Each such handler is proved to make that check, provided that it writes by `execute`, `execute_one` or `must_change`. A new one doesn't compile until it's listed in src/main.stet.
- A production report is checked against the others that its transaction read. It's proved to be kept only if it's the first, or is next to a reported day.
- The database refuses shares that don't add up to 100%, a second report for a day, a bill of lading that's repeated exactly, and a partner's overlapping passes.

## What is only tested
These parts have no proof:
- The SQL reads and writes the right rows. For example, it leaves out withdrawn entries, and stores who was passing with each loading.
- A valid request is accepted, each calculation is given the right day, partner and price, and the reply shows its answer.
- A statement picks the right cargoes from the schedule, and words its summary correctly.
- The forecast has the right rate, and counts the oil that has left since the last report.
- No ship is refused before `turn_lost_on` if all goes as forecast, and no loading is told to wait for a report without need.
- A pass or its withdrawal changes no position, and no recorded verdict.
- An odd hundredth, or a tied barrel, goes to the right partner. A rounded statement agrees with `/positions`, and keeps its other figures.
- A partner can join partway through, and a bill or a name in another spelling is refused.
- Each role is kept to its own job, no partner passes for another, and retries and simultaneous requests do no harm.

`stet test --scripts` runs the tests, most of them on the real server and Postgres. Besides examples, they include these:
- **An exact model** shares no code with the server, and takes generated steps beside it, including corrections, passes and restarts. Their refusals and figures have to match after every step. A second model, in floats, shows that the rounding stays small.
- **Generated ventures** try reports in any order, loadings before their reports, a ship on each day of its window, and late ships among equal partners.
- **Every route is tried with every role.** Generated requests never get a 500, and no query name is ignored by positions, schedules or statements.
- **test/long_history.py** runs a development build on 50 years of records for 20 partners. A request takes about 0.2 s there, and the hardest schedule about 1.3 s.

## The code
These files are in src/. The first four rows use no database.

| Files | What they do |
|-|-|
| units, ledger, agreement, passes, turn | Define the quantities, whose oil is in the tanks, what applies on a day, and whose turn it is |
| history, books, reported, rounding | Hold the records, replay them, find which days are reported, and round positions |
| schedule, forecast, warnings | Plan the cargoes, keep a plan with what it was made from, and find each cargo's warnings |
| acceptance, refusals | Decide whether a write is kept, and word the rules' refusals |
| records, database, access | Read the history, define the tables, and say who may do what |
| accounts, partners, ownership, terms, pass_routes, tanks, movements, corrections, positions, schedule_routes, statement | Handle the routes. main starts the server, and wire has the types that routes share |
| books_rules, schedule_rules, warnings_rules, proofs/ | Define the terms that the claims use, and hold their lemmas |
| scenes/ | Test the whole server, with a file for each subject. clients, ventures and drawn have the helpers, and twins runs exact_model beside the server |

# Whose Cargo Is Next

An HTTP service, on Postgres, that tracks how much jointly produced oil each partner has taken, and decides who is entitled to the next tanker load.

A partner's **position** is the oil that it has loaded, minus its own part of every cargo that anyone has loaded. It's positive if the partner is ahead. The next cargo goes to the partner furthest behind, among those that it wouldn't put past the agreed limit. No balance is stored: each answer is worked out from the records. NOTES.md has the finer rules, and the questions that the spec leaves open.

## Running it
Build it with `stet build`, which writes tmp/main. It needs Postgres 14 or later, and creates its own tables.

    export ADMIN_TOKEN=$(openssl rand -hex 16)
    kit/bin/with-database tmp/main &

That uses a development database. For a real one, set `DATABASE_URL` and run the program itself. It listens on `HOST` and `PORT` (127.0.0.1:8080), and `HOSTS` lists the names that it answers to. Once it's up, this sets up a venture and loads its first cargo:

```sh
api() { token=$1 path=$2; shift 2; curl -s "127.0.0.1:8080$path" -H "Authorization: Bearer $token" "$@"; echo; }
new_token() { api "$ADMIN_TOKEN" "/accounts/$1/token" -X POST | cut -d'"' -f4; }
today=$(TZ=WAT-1 date +%F)

api "$ADMIN_TOKEN" /accounts --json '{"name": "Ada", "role": "lawyer"}'
api "$ADMIN_TOKEN" /accounts --json '{"name": "Terminal", "role": "terminal"}'
lawyer=$(new_token 2) terminal=$(new_token 3)

api "$lawyer" /partners --json '{"name": "Abia Oil"}'
api "$lawyer" /partners --json '{"name": "Bonny Energy"}'
api "$lawyer" /ownership --json '{"effective_on": "2026-01-01",
  "shares": [{"partner_id": 1, "percent": 60}, {"partner_id": 2, "percent": 40}]}'
api "$lawyer" /terms --json '{"effective_on": "2026-01-01",
  "limit_ahead": 600000, "cargo_size": 950000, "settlement_price": 78.50}'

api "$terminal" /tanks -X PUT --json '{"capacity": 3000000}'
api "$terminal" /production --json '{"day": "'$today'", "barrels": 1000000}'
api "$terminal" /loadings --json '{"day": "'$today'", "partner_id": 1, "barrels": 950000, "bill_of_lading": "BL-1"}'

api "$lawyer" '/schedule?days=30&daily_production=150000'
api "$lawyer" /partners/2/statement
```

The statement begins "Bonny Energy is 380,000.00 barrels behind. Its turn is cargo 1 in the schedule", and values a settlement at $29,830,000.

## Routes
Bodies are JSON. Barrels and US dollars have up to 2 decimal places, and percentages up to 6. "Any" is any account. A field with `?` is optional.

| Route | Role | What it takes or gives |
|-|-|-|
| `POST /accounts` | admin | `name`, `role` (`terminal`, `lawyer`, `partner` or `admin`), and for a partner its `partner_id` |
| `POST /accounts/:id/token` | admin | Gives a new bearer token, and ends the last one |
| `POST /partners` | lawyer | `name` |
| `POST /ownership` | lawyer | `effective_on`, and `shares` of `partner_id` and `percent` that add up to 100 |
| `POST /terms` | lawyer | `effective_on`, `limit_ahead`, `cargo_size`, `settlement_price` |
| `DELETE /ownership/:id`, `/terms/:id` | lawyer | Withdraws a mistaken entry, which stays on the list |
| `PUT /tanks` | terminal | `capacity` |
| `POST /production`, `/losses` | terminal | `day`, `barrels` |
| `POST /loadings` | terminal | `day`, `partner_id`, `barrels`, `bill_of_lading`, `exception?` |
| `POST /movements/:id/corrections` | terminal | `barrels`, `reason`. Zero cancels a loss or a loading |
| `GET /partners`, `/ownership`, `/terms`, `/movements`, `/corrections` | any | A page of `items`. Pass its `next` as `after`. `/movements` takes `from?` |
| `GET /positions` | any | The stock and each partner's figures, at the end of the day `on?` |
| `GET /schedule` | any | The cargoes of the next `days?` (90, and at most 1096), at `daily_production?` |
| `GET /partners/:id/statement` | that partner, lawyer | Its figures, its `turn`, each cargo that it `waits_for` and why, its `settlement` at `price?`, and the `past_cargoes` |
| `GET /healthz` | public | Whether the server is up |

A scheduled cargo can load from `ready_on`, and has to by `load_by`, or the tanks overflow. If the schedule can't prevent that, it gives `tanks_full_on` and the barrels that would be `shut_in`. `nobody_eligible_on` is the first day that a cargo has no taker.

A loading is refused with 409 and the `code` `out_of_turn`, `over_limit`, `no_share` or `out_of_order`, unless it has an `exception` that says what happened. Nothing overrides `not_enough_oil`, `no_owners`, `no_terms` or `already_reported`. A write that's sent again with the same `Idempotency-Key` header is only done once, apart from a request for a token.

## How it's checked
**Proved,** for every input on which the calculation finishes:
- The positions add up to exactly zero. Production and losses move nobody's position.
- The stock is production minus losses and loadings. All of it is somebody's, and nobody has less than none in the tanks.
- Production is divided by the shares, and a loss or a cargo by each partner's oil in the tanks, to within a hundredth of a barrel.
- If anyone is eligible for a cargo, an eligible partner is chosen, and no eligible partner is further behind. A cargo given out that way moves nobody ahead to beyond the limit.
- A real loading is judged free of breach only if its partner was entitled to the turn, and eligible for what it took.
- Entering a change in ownership makes no difference to which shares divide earlier production. Shares play no part in dividing a loss or a cargo.
- A forecast that turns production away has a date on which the tanks are full. Each day's offers leave a whole cargo in the tanks only if nobody may take it, or the schedule has reached its 1,000 offers.
- A settlement is the position times the price, to the nearest cent. Only those ahead pay, and only those behind receive.

**Only tested:** reading the records from the database and putting them in order, refusing a loading that has a breach, ties, whose turn it is when nobody can take a standard cargo, the forecast's rate and dates, the statement's reasons, the replies, roles, retries and races. The server is also compared with a plain model, and test/long_history.py runs it on 50 years of records for 20 partners, where a request takes about 0.2 s.

**Checked at run time:** a write that could spoil the history works through all of it before it commits, and is refused if the tanks would ever give more than they held. The database refuses shares that don't add up to 100%, a second production report for a day, and a repeated bill of lading.

## The code
The rules use no database: src/ledger.stet, agreement.stet, turn.stet, books.stet and schedule.stet. src/records.stet reads the history for them, access.stet says who may do what, and database.stet has the tables. Most of the other files are routes.

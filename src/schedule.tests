import ./agreement { Dated, Terms }

fn march(day: Int) -> Date { Date.of(2027, 3, day) else panic("March has that day") }

fn terms_from(day: Int, limit_ahead: Allowance, cargo_size: CargoSize = 600) -> Dated<Terms> {
  Dated { effective_on: march(day), value: Terms { limit_ahead, cargo_size, settlement_price: 80 } }
}

fn venture(terms: [Dated<Terms>]) -> Agreement {
  Agreement {
    partners: 3,
    ownership: [Dated { effective_on: march(1), value: [50, 30, 20] }],
    terms,
  }
}

// The tanks were empty at the end of March 1.
fn march_plan(
  agreement: Agreement,
  daily_production: Volume = 200,
  capacity: Allowance = 1000,
  today: Int = 2,
) -> Schedule {
  outlook = Outlook { capacity, daily_production, reported_through: march(1) }
  plan(Ledger(3), agreement, Passes([[], [], []]), outlook, march(today), march(31))
}

fn Schedule.lifters(self) -> List<Seat> { @offers.filter_map(offer => offer.lifter) }

test "cargoes go round in proportion to shares, each before the tanks fill" {
  schedule = march_plan(venture([terms_from(1, 600)]))
  expect schedule.lifters() == [0, 1, 2, 0, 1, 0, 2, 0, 1, 0]
  expect schedule.offers[0].ready_on == march(4) and schedule.offers[0].load_by == march(6)
  expect schedule.tanks_full_on is none and schedule.shut_in == 0
}

test "if nobody is eligible the tanks fill, until the limit is raised" {
  schedule = march_plan(venture([terms_from(1, 100), terms_from(10, 600)]))
  expect schedule.offers[0].lifter is none and schedule.offers[0].ready_on == march(4)
  expect schedule.offers[1].lifter == 0 and schedule.offers[1].ready_on == march(10)
  expect schedule.tanks_full_on == march(7) and schedule.shut_in == 800
}

test "a future sale changes whose oil the later cargoes are made of" {
  var agreement = venture([terms_from(1, 600)])
  agreement.ownership.push(Dated { effective_on: march(11), value: [0, 0, 100] })
  expect march_plan(agreement).lifters() == [0, 1, 2, 2, 2, 2, 2, 2, 2, 2]
}

test "days that haven't been reported are estimated, but no ship loads in the past" {
  schedule = march_plan(venture([terms_from(1, 600)]), today: 8)
  expect schedule.offers[0].ready_on == march(8) and schedule.offers[0].load_by == march(8)
  expect schedule.tanks_full_on == march(7)
}

test "tanks that are smaller than a cargo fill with no offer" {
  schedule = march_plan(venture([terms_from(1, 600)]), capacity: 599)
  expect schedule.offers.is_empty() and schedule.tanks_full_on == march(4)
}

test "a schedule of tiny cargoes ends early, and says when" {
  schedule = march_plan(venture([terms_from(1, 600, cargo_size: 0.5)]))
  expect schedule.offers.size == max_offers and schedule.through == march(4)
}

type Small = Int where 1 <= it <= 300

test "with room for a cargo and a day's oil, the tanks only fill if nobody is eligible" (
  cargo: Small,
  daily: Small,
  limit: Small,
) {
  agreement = venture([terms_from(1, Barrels(limit), Barrels(cargo))])
  schedule = march_plan(agreement, Barrels(daily), Barrels(cargo + daily))
  expect schedule.tanks_full_on is none or schedule.offers.any(offer => offer.lifter is none)
}

test "the forecast is the average of the last seven reports" {
  var movements = List.filled_by(9, at => {
    Movement { id: at, day: march(at + 1), kind: :production, barrels: Barrels(at * 100) }
  })

  loss = Movement { id: 9, day: march(12), kind: :loss, barrels: 50 }
  movements.push(loss)
  expect outlook_from(movements, 1, march(12))
    == Outlook { capacity: 1, daily_production: 500, reported_through: march(9), outflows: [loss] }
  expect outlook_from([], 1, march(12))
    == Outlook { capacity: 1, daily_production: 0, reported_through: none }
}

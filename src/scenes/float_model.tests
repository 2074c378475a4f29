// Compares the server with a model that works in floats and doesn't round, to show that the
// server's rounding stays small.
import json
import server/scenarios { kill, start }
import ../main { with_server }
import ../units { Barrels }
import ./drawn { PartnerId, Small, Split, as_shares, percents }
import ./ventures { Venture, new_venture, owned }

with scenarios

type DaysOff = Int where -3 <= it <= 2

type Action =
  | produce_next_day(hundreds: Small)
  | lose(tens: Small)
  | load(PartnerId)
  | sell(Split, DaysOff)
  | crash

type Actions = List<Action> where it.size <= 20

data ModelDay { produced: Int, losses: List<Int> = [], lifters: List<Int> = [] }

// Its days count from `first_day`. The limit is 400, and a cargo is 600.
data Model { days: List<ModelDay>, sales: List<(Int, Split)> = [] }

const first_day = -50

fn Model.shares(self, day: Int) -> [Int; 3] {
  begun = @sales.filter(sale => sale.0 <= day).sorted_by(sale => sale.0)
  percents(begun.last()?.1 else :first)
}

fn Model.stock(self) -> Int {
  @days.sum(day => day.produced - day.losses.sum() - 600 * day.lifters.size)
}

// Returns each partner's oil in the tanks, and its position.
fn Model.balances(self) -> ([F64; 3], [F64; 3]) {
  var oil = [0.0; 3], ahead = [0.0; 3]
  for number, day in @days {
    for at in 0..3 { oil[at] += F64(day.produced * @shares(number)[at]) / 100.0 }
    for loss in day.losses {
      fraction = F64(loss) / (oil[0] + oil[1] + oil[2])
      for at in 0..3 { oil[at] -= oil[at] * fraction }
    }

    for lifter in day.lifters {
      fraction = 600.0 / (oil[0] + oil[1] + oil[2])
      ahead[lifter] += 600.0
      for at in 0..3 {
        ahead[at] -= oil[at] * fraction
        oil[at] -= oil[at] * fraction
      }
    }
  }

  (oil, ahead)
}

// The server rounds by up to a hundredth of a barrel for each entry.
const rounding_error = 0.25

// Whether the partner could be next, if each comparison is moved by `margin` in its favor.
fn Model.is_next(self, partner: Int, margin: F64) -> Bool {
  (_, ahead) = @balances()
  @is_eligible(partner, margin) and [0, 1, 2].all(other => {
    other == partner or not @is_eligible(other, -margin) or ahead[partner] < ahead[other] + margin
  })
}

fn Model.is_eligible(self, partner: Int, margin: F64) -> Bool {
  (oil, ahead) = @balances()
  has_share = @shares(@days.size - 1)[partner] > 0
  ahead[partner] + 600.0 * (1.0 - oil[partner] / F64(@stock())) <= 400.0 + margin
    and (has_share or oil[partner] - ahead[partner] + margin >= 600.0)
}

fn take_action(venture: Venture, edit model: Model, action: Action, bill: Str) {
  today = model.days.size - 1
  match action {
    :produce_next_day(hundreds) => {
      expect venture.report(first_day + today + 1, Barrels(hundreds * 101)).status() == 201
      model.days.push(ModelDay { produced: hundreds * 101 })
    }
    :lose(tens) => {
      fits = tens * 10 <= model.stock()
      expect venture.lose(first_day + today, Barrels(tens * 10)).status()
        == if fits { 201 } else { 409 }
      if fits { model.days[today].losses.push(tens * 10) }
    }
    :load(id) => {
      status = venture.load(bill, first_day + today, id).status()
      if status == 201 {
        expect model.stock() >= 600 and model.is_next(id - 1, rounding_error)
        model.days[today].lifters.push(id - 1)
      } else {
        expect status == 409 and (model.stock() < 600 or not model.is_next(id - 1, -rounding_error))
      }
    }
    :sell(split, days_off) => {
      shares = as_shares(percents(split))
      expect venture.own(first_day + today + days_off, shares).status() == 201
      model.sales.push((today + days_off, split))
    }
    :crash => {
      kill()
      start([])
    }
  }
}

test "the server stays close to a model that doesn't round" (actions: Actions) {
  set_time_limit(5m)
  with_server(() => {
    venture = new_venture(owned)
    _ = venture.agree(-59, 400)
    _ = venture.report(first_day, 2000)
    var model = Model { days: [ModelDay { produced: 2000 }] }
    for step, action in actions {
      take_action(venture, edit model, action, "B{step}")

      shown = venture.lawyer.get("/positions")
      (oil, ahead) = model.balances()
      var total: Barrels = 0
      for at in 0..3 {
        position = json.decode<Barrels>(shown.json_at("partners.{at}.position"))
        in_tanks = json.decode<Barrels>(shown.json_at("partners.{at}.in_tanks"))
        expect (F64(position) - ahead[at]).abs() < rounding_error
        expect (F64(in_tanks) - oil[at]).abs() < rounding_error
        total += position
      }

      expect total == 0 and shown.json_at("stock") == "{model.stock()}.00"
    }
  })
}

// The schedule's cargoes and their windows, and when the tanks fill.
import server/scenarios { move_clock, wait }
import ../main { with_server }
import ./clients { column, dates, day_at, refusal }
import ./ventures { Setup, new_venture, owned, running, unowned }

with scenarios

test "the schedule gives each cargo a partner and a window" {
  with_server(() => {
    planned = new_venture(running).lawyer.get("/schedule?days=10")
    expect column(planned, "cargoes", "partner_id") == "1 2 3 1"
    expect planned.json_at("cargoes.0")
      == `{"partner_id":1,"name":"Abia","barrels":600.00,"ready_on":"2027-03-02","load_by":"2027-03-04","agreement_changes_on":null,"passing":[],"turn_lost_on":null,"close_to":[]}`
    expect planned.text_at("through") == "2027-03-11"
    expect planned.json_at("tanks_full_on") == "null"
  })
}

test "the schedule warns that the tanks will fill if nobody is eligible" {
  with_server(() => {
    planned = new_venture(Setup { ..running, limit: 100 }).lawyer.get("/schedule?days=10")
    expect planned.int_at("cargoes.size") == 0
    expect planned.text_at("nobody_eligible_on") == "2027-03-02"
    expect planned.text_at("tanks_full_on") == "2027-03-05"
    expect planned.json_at("shut_in") == "1400.00"
  })
}

test "the schedule can be asked about another rate of production" {
  with_server(() => {
    lawyer = new_venture(running).lawyer
    expect lawyer.get("/schedule?daily_production=400").text_at("cargoes.0.ready_on")
      == "2027-03-01"
    expect lawyer.get("/schedule?daily_production=0").int_at("cargoes.size") == 0
    expect lawyer.get("/schedule?daily_production=-1").status() == 400
    expect lawyer.get("/schedule?days=1097").status() == 400
  })
}

test "after a shutdown, load_by is weeks later than it is at the real rate" {
  with_server(() => {
    venture = new_venture(Setup { reported: (-20, -8) })
    for day in -7..=-1 { expect venture.report(day, 0).status() == 201 }
    expect venture.report(0).status() == 201

    planned = venture.lawyer.get("/schedule?days=0")
    expect planned.json_at("daily_production") == "21428.57"
    expect planned.int_at("cargoes.0.partner_id") == 1
    expect planned.json_at("cargoes.0.load_by") == dates([42])
    expect venture.statement(1).json_at("turn.load_by") == dates([42])

    restarted = venture.lawyer.get("/schedule?days=0&daily_production=150000")
    expect restarted.json_at("cargoes.0.load_by") == dates([6])
  })
}

test "another rate of production also applies to the days since the last report" {
  with_server(() => {
    lawyer = new_venture(Setup { reported: (-26, -20) }).lawyer
    planned = lawyer.get("/schedule?days=0")
    expect planned.json_at("tanks_full_on") == dates([-6])
    expect planned.json_at("shut_in") == "1050000.00"

    shut_down = lawyer.get("/schedule?days=0&daily_production=0")
    expect shut_down.json_at("tanks_full_on") == "null" and shut_down.json_at("shut_in") == "0.00"
  })
}

test "the schedule says what's missing before it can be made" {
  with_server(() => {
    venture = new_venture(unowned)
    expect refusal(venture.lawyer.get("/schedule")) == "409 no_capacity"
    _ = venture.set_capacity(1)
    _ = venture.set_capacity(1000)
    expect refusal(venture.lawyer.get("/schedule")) == "409 no_owners"
    _ = venture.own(-59, [100])
    expect refusal(venture.lawyer.get("/schedule")) == "409 no_terms"
    _ = venture.agree(-59, 0)
    expect venture.lawyer.get("/schedule").json_at("capacity") == "1000.00"
  })
}

test "the terminal can load each cargo as it was scheduled" {
  with_server(() => {
    venture = new_venture(running)
    planned = venture.lawyer.get("/schedule?days=10")
    wait(24h * 10)
    for day in 0..=10 { _ = venture.report(day, 200) }
    for at in 0..4 {
      day = day_at(planned, "cargoes.{at}.load_by") else panic("the tanks are filling")
      id = planned.int_at("cargoes.{at}.partner_id")
      expect venture.load("B{at}", min(day, 10), id).status() == 201
    }
  })
}

test "ships have to load in order, even where their windows overlap" {
  with_server(() => {
    venture = new_venture()
    planned = venture.schedule()
    expect column(planned, "cargoes", "partner_id") == "1 2"
    expect column(planned, "cargoes", "ready_on") == dates([0, 6])
    expect column(planned, "cargoes", "load_by") == dates([13, 19])

    move_clock(24h * 6)
    for day in 1..=6 { expect venture.report(day).status() == 201 }
    early = venture.ship(2, day: 6)
    expect refusal(early) == "409 out_of_turn"
    expect early.text_at("error") == "It's the turn of partner 1."

    for id in 1..=2 { expect venture.ship(id, day: 6).status() == 201 }
    expect venture.verdicts()
      == "entitled 1, passing [], breach null; entitled 2, passing [], breach null"
  })
}

test "a ship makes no room for oil that came before it" {
  with_server(() => {
    venture = new_venture(owned)
    _ = venture.agree(-59, 600)
    _ = venture.set_capacity(1000)
    for day in -6..=-2 { _ = venture.report(day, 200) }

    // The tanks have been full since the last report, so this leaves 400 barrels in them.
    expect venture.load("A", 0, 1).status() == 201

    planned = venture.lawyer.get("/schedule?days=3")
    expect column(planned, "cargoes", "ready_on") == `"2027-03-02"`
    expect planned.json_at("tanks_full_on") == dates([-1])
    expect planned.json_at("shut_in") == "400.00"
  })
}

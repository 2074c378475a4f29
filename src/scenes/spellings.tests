// Bills of lading and partners' names, which people type in several ways.
import json
import unicode
import server/scenarios
import ../main { with_server }
import ../units { Barrels }
import ./clients { add_account, at_once, refusal }
import ./ventures { new_venture, stocked }

with scenarios

data Spelling { is_lower: Bool, has_separate_accent: Bool, is_indented: Bool, is_padded: Bool }

fn Spelling.of(self, number: Int) -> Text {
  var name = "{if @has_separate_accent { "O\u{323}" } else { "\u{1ecc}" }}ba-{number}"
  if @is_lower { name = unicode.lower(name) }
  if @is_indented { name = " {name}" }
  if @is_padded { name += "\u{a0}\t" }
  name
}

test "a bill of lading counts once, however it's typed and by whichever route" (
  first: Spelling,
  second: Spelling,
) {
  set_time_limit(5m)
  with_server(() => {
    venture = new_venture(stocked)
    id = venture.load(first.of(1), -27, 1).int_at("id")
    again = venture.load(second.of(1), -27, 2)
    expect again.status() == 409 and again.text_at("code") == "already_reported"

    // Canceling a loading frees its bill, and it can't come back while another has that.
    expect venture.correct(id, 0).status() == 201
    other = venture.load(second.of(1), -27, 1).int_at("id")
    expect refusal(venture.correct(id, 600)) == "409 already_reported"
    for (entry, barrels) in [(id, 0), (other, 590), (other, 0), (id, 600)] {
      expect venture.correct(entry, Barrels(barrels)).status() == 201
    }

    expect venture.load(second.of(2), -27, 2).status() == 201
  })
}

test "a partner is registered once, however its name is typed" (first: Spelling, second: Spelling) {
  set_time_limit(5m)
  with_server(() => {
    lawyer = add_account("lawyer")
    for (name, status) in [(first.of(1), 201), (second.of(1), 409), (second.of(2), 201)] {
      expect lawyer.post("/partners", json.object().put("name", name).finish()).status() == status
    }

    expect lawyer.get("/partners").text_at("items.0.name") == first.of(1)
  })
}

test "a bill or a partner that's entered twice at once is only kept once" {
  with_server(() => {
    venture = new_venture(stocked)
    names = ["Delta", each("Delta", "delta ")]
    if each(true, false) {
      expect at_once(at => venture.load(names[at], -27, 1, 600, "Why"))
        == ["409 already_reported", "ok"]
    } else {
      expect at_once(at => venture.lawyer.post("/partners", "\{\"name\":\"{names[at]}\"}"))
        == ["409 name_taken", "ok"]
    }
  })
}

// Helpers that call the server, and read its replies.
import json
import tasks
import time
import server/scenarios { Reply, TestClient, as_user }
import ../main { admin_token }
import ./exact_model { date }

pub fn with_token(name: Str, token: Str) -> TestClient {
  as_user(name).with_header("authorization", "Bearer {token}")
}

pub fn admin() -> TestClient { with_token("admin", admin_token) }

pub fn add_account(role: Str, partner_id: Int? = none) -> TestClient {
  var body = json.object().put("name", role).put("role", role)
  if partner_id is some(id) { body = body.put("partner_id", id) }
  id = admin().post("/accounts", body.finish()).int_at("id")
  with_token("{role}{id}", admin().post("/accounts/{id}/token", "").text_at("token"))
}

// Makes two calls at the same time, and says how they ended. They go in step, and in other runs in
// simulated orders, which alone seldom have both calls read before either commits.
pub fn at_once(call: concurrent fn(Int) -> Reply) -> List<Text> {
  // This opens a database connection for each call, so that neither starts far behind the other.
  _ = tasks.map_index(2, _ => admin().get("/positions"))

  replies = if each(true, false) {
    tasks.map_index(2, call)
  } else {
    simulate(only: [], () => tasks.map_index(2, call))
  }

  replies.map(reply => if reply.status() < 300 { "ok" } else { refusal(reply) }).sorted()
}

// ## Replies

// A refusal's status and code, such as "409 name_taken".
pub fn refusal(reply: Reply) -> Text { "{reply.status()} {reply.text_at("code")}" }

// One field of each item in a list, as in "50.00 30.00 20.00".
pub fn column(reply: Reply, list: Str, field: Str) -> Text {
  List.filled_by(reply.int_at("{list}.size"), at => reply.json_at("{list}.{at}.{field}")).join(" ")
}

// What `column` gives for these days.
pub fn dates(days: [Int?]) -> Text {
  days.map(each => json.encode(each.map(day => date(day)))).join(" ")
}

pub fn day_at(reply: Reply, path: Str) -> Int? {
  (try json.decode<time.Date?>(reply.json_at(path))).day_number() - date(0).day_number()
}

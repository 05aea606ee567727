// What the scenes share. A scene starts on 1 March 2027.
import time { Date }
import server/scenarios { TestClient }
import ./account { signed_in }
import ./intakes { Plan }

pub fn day(text: Str) -> Date { Date.parse(text) else panic("{text} isn't a date") }

pub fn admin() -> TestClient { signed_in("admin") }

pub fn add_intake(name: Str, starts_on: Str, seats: Int = 10) -> Text {
  admin().send(Server.intakes.add(Plan { name, starts_on: day(starts_on), seats }))
}

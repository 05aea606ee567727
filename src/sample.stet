// Makes up two years of graduates for practice. Each has a mood that drifts from month to month,
// which decides what they answer and whether they join.
import random { Rng }
import time { Date, YearMonth }
import server/backend { Tx }
import server/private_rows { Private }
import ../share/answers { Answer, Reason, Response }
import ../share/india
import ./state { Intake, Offer, Reply, State }

// `starts_in` and `offered_in` are in days from today. The first three waited long enough to be
// cases with as many months to go as the last can have.
table Batch | title: Str              | seats: Int | offers: Int | starts_in: Int | offered_in: Int {
  first     | "Bengaluru engineering" | 120        | 160         | -420           | -750
  second    | "Hyderabad cloud"       | 90         | 130         | -270           | -600
  third     | "Chennai engineering"   | 110        | 150         | -130           | -460
  fourth    | "Kochi quality"         | 35         | 48          | -3             | -200
  fifth     | "Pune engineering"      | 100        | 132         | 48             | -190
  sixth     | "Bengaluru data"        | 45         | 76          | 110            | -130
  seventh   | "Noida consulting"      | 50         | 64          | 200            | -75
}

const given_names = "Aarav Aditi Akash Ananya Arjun Deepa Divya Farhan Gaurav Harini Imran Ishita Joseph Karthik Kavya Lakshmi Manpreet Meera Neha Nikhil Pooja Pranav Priya Rahul Rohan Sana Shreya Siddharth Sneha Tanvi Varun"
const family_names = "Banerjee Bhat Chopra Das Deshmukh Fernandes Gill Gupta Iyer Joshi Khan Krishnan Kulkarni Mehta Menon Mishra Nair Patel Pillai Rao Reddy Shah Sharma Sheikh Singh Thomas Verma Yadav Zaidi"

const colleges: List<Text> = [
  "NIT Trichy",
  "VIT Vellore",
  "COEP Pune",
  "PSG Coimbatore",
  "Jadavpur University",
  "RVCE Bengaluru",
  "DTU Delhi",
]

table next_moods(mood: Response) -> List<(Response, Int)> {
  :certain     => [(:certain, 85), (:wavering, 8), (:silent, 6), (:withdrawing, 1)]
  :wavering    => [(:certain, 36), (:wavering, 38), (:silent, 16), (:withdrawing, 10)]
  :silent      => [(:certain, 32), (:wavering, 10), (:silent, 55), (:withdrawing, 3)]
  :withdrawing => [(:certain, 2), (:wavering, 6), (:silent, 37), (:withdrawing, 55)]
}

const reasons: List<(Reason, Int)> = [
  (:other_offer, 38), (:studies, 20), (:joining_date, 16), (:location, 12), (:pay, 9),
  (:personal, 5),
]

table percent_who_join(mood: Response) -> Int {
  :certain     => 94
  :wavering    => 52
  :silent      => 32
  :withdrawing => 2
}

table comment_on(reason: Reason) -> Str {
  :other_offer  => "A product company has made me an offer, and wants an answer soon."
  :studies      => "I'm waiting for my GATE result."
  :joining_date => "It's a long wait. Is there any chance of an earlier batch?"
  :location     => "Could I be posted nearer to home?"
  :pay          => "I'd like to know more about the project that I'd be on."
  :personal     => "My father hasn't been well."
}

// Whether no offer has gone, and each reply that has changed has its offer.
spec fn leaves_no_strays(before: State, after: State) -> Bool {
  (every id: Text {
    if before.offers.row(id) is not none { after.offers.row(id) is not none }
  })
    and every key: (Text, YearMonth) {
      identical(after.replies.row(key), before.replies.row(key))
        or after.offers.row(key.0) is not none
    }
}

pub fn add_to(edit db: State, edit tx: Tx) {
  claim leaves_no_strays(old db, db)

  var rng = random.new(2027), serial = 0
  today = india.date(tx.now)
  for batch in Batch.all {
    invariant leaves_no_strays(old db, db)

    id = tx.new_id()
    intake = Intake {
      name: batch.title,
      starts_on: days_from(today, batch.starts_in),
      seats: batch.seats,
    }

    db.intakes.insert(id, intake)
    for number in 0..batch.offers {
      invariant leaves_no_strays(old db, db)

      // A few offers for the intakes that are still to come were only made last week.
      is_late = batch.starts_in > 0 and number % 25 == 24
      added_on = days_from(today, if is_late { -6 } else { batch.offered_in })
      add_graduate(edit db, edit tx, edit rng, make_offer(edit rng, serial, id, added_on), intake)
      serial += 1
    }
  }
}

fn days_from(today: Date, days: Int) -> Date { today.plus_days(days) else panic("that's a date") }

// The lists' sizes have no common factor, so no two graduates get the same name.
fn make_offer(edit rng: Rng, serial: Int, intake_id: Str, added_on: Date) -> Offer {
  (givens, families) = (given_names.words().list(), family_names.words().list())
  (given, family) = (givens[serial % givens.size], families[serial * 11 % families.size])
  Offer {
    intake_id,
    name: "{given} {family}",
    address: "{given}.{family}@example.com".lower_ascii(),
    college: colleges[rng.below(colleges.size)],
    added_on,
  }
}

fn add_graduate(edit db: State, edit tx: Tx, edit rng: Rng, take offer: Offer, intake: Intake) {
  claim leaves_no_strays(old db, db)

  (id, today) = (tx.new_id(), india.date(tx.now))
  last_day = min(today, days_from(intake.starts_on, -1))
  var mood = Response.certain
  for month in offer.added_on.year_month().through(last_day.year_month()) {
    invariant every key: (Text, YearMonth) {
      key.0 == id or identical(db.replies.row(key), (old db).replies.row(key))
    }

    mood = draw(edit rng, next_moods(mood))
    answered_on = max(offer.added_on, days_from(month.first_day(), rng.below(12)))
    answer = Answer.from_name(mood.name) else continue
    if answered_on > last_day { continue }
    at = min(tx.now, answered_on.start_of_day())
    db.replies.insert((id, month), Private("sample", make_reply(edit rng, answer, at)))
  }

  // Some outcomes of the newest intake are left for the recruiter to record.
  days_since_start = time.days_between(intake.starts_on, today)
  if days_since_start > 30 or (days_since_start >= 0 and rng.below(4) > 0) {
    offer.outcome = if rng.below(100) < percent_who_join(mood) { :joined } else { :did_not_join }
  }

  db.offers.insert(id, offer)
}

fn make_reply(edit rng: Rng, answer: Answer, at: Moment) -> Reply {
  if answer is :certain or rng.below(5) == 0 {
    return Reply { answer, reason: none, comment: "", at }
  }

  reason = draw(edit rng, reasons)
  Reply { answer, reason, comment: if rng.below(3) == 0 { comment_on(reason) } else { "" }, at }
}

// Each choice comes with its chance in percent.
fn draw<T: Copy + Owned>(edit rng: Rng, choices: [(T, Int)]) -> T {
  var roll = rng.below(100)
  for (choice, percent) in choices {
    if roll < percent { return choice }
    roll -= percent
  }

  panic("the chances add up to 100")
}

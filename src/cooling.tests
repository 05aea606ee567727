import time { YearMonth }

fn cooled(said: [Response]) -> Response? {
  cooled_from(said.map(response => MonthResponse {
    month: YearMonth { year: 2027, month: 1 },
    response,
  }))
}

test "a colder answer has cooled, and so has silence after a keen one" {
  expect cooled([:certain, each(:wavering, :silent, :withdrawing)]) == :certain
  expect cooled([:wavering, each(:silent, :withdrawing)]) == :wavering
}

test "a steady or a warmer response hasn't" {
  same = each(Response.certain, Response.wavering, Response.silent, Response.withdrawing)
  expect cooled([:certain, same, same]) is none
  expect cooled([:withdrawing, each(:silent, :wavering, :certain)]) is none
  expect cooled([]) is none and cooled([:silent, :silent]) is none
}

test "silence doesn't hide a colder answer, or make one" {
  expect cooled([:certain, :silent, :wavering]) == :certain
  expect cooled([:wavering, :silent, :wavering]) is none
  expect cooled([:withdrawing, :silent, :withdrawing]) is none
}

test "a first response has cooled unless it's certain" {
  expect cooled([each(:wavering, :silent, :withdrawing)]) == :certain
  expect cooled([:silent, :withdrawing]) == :certain
}

import ./samples { near_way, past_night, porch_link, tonight }

test "each hall and each night up to tomorrow has an address" {
  expect Query {}.address(tonight) is none
  for number in 1..=8 {
    expect Query { hall: "{number}" }.address(tonight) == :hall(number)
  }

  for date in first_night.through(Date { ..tonight, day: 2 }) {
    expect query_for(:night(date)).address(tonight) == :night(date)
  }
}

test "a link is refused unless it names one of the eight halls, or one night that's on offer" {
  for hall in ["0", "9", "-1", "", "1.0", "one", "99999999999999999999"] {
    expect Query { hall }.address(tonight) fails Fault.no_such_hall
  }

  for night in ["2025-12-31", "2027-02-30", "2027-03-03", "9999-12-31", "", "2027-2-14"] {
    expect Query { night }.address(tonight) fails Fault.no_such_night
  }

  expect Query { hall: "2", night: "2027-02-14" }.address(tonight) fails Fault.hall_and_night
  expect Query { walk: "0-640-520" }.address(tonight) fails Fault.no_such_hall
}

test "tonight is on offer whatever the device's date" (today: Date) {
  expect query_for(:night(today)).address(today) == :night(today)
}

test "a query is written with its hall or night first, and then any walk" {
  expect query_for(:hall(3)).href() == "?hall=3"
  expect query_for(:night(past_night)).href() == "?night=2027-02-14"
  expect "/{query_for(:hall(1), walk: walk_text(Draft { marks: near_way })).href()}" == porch_link
}

test "a walk that's sent is read back" (draft: Draft) {
  if walk_text(draft) is some(text) { expect read_walk(text) == draft }
}

test "a walk may have 500 corners, and no more" {
  longest = Draft { seat: 2, marks: List.filled(500, Point { x: 1600, y: 1040 }) }
  text = walk_text(longest) else panic("it can be sent")
  expect read_walk(text) == longest
  expect read_walk("{text}-0-0") fails Fault.too_many_corners
  expect walk_text(Draft { marks: List.filled(501, Point { x: 0, y: 0 }) }) is none
}

test "a walk can't be read unless it's a seat and whole corners on the plan" {
  for text in [
    "", "gold", "0-541-384-794", "0-1601-660", "0-5-1041", "0-5-", "0--5", "-1-5-5", "0-5.5-5",
    "0- 5-5", "0-99999999999999999999-5", "99999999999999999999-5-5",
  ] {
    expect read_walk(text) fails Fault.unreadable_walk
  }
}

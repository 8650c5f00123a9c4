import ./ping { Sounding }

const no_news = News { dropoff: none }

test "a depth is in meters, and an unknown one has a reason and no number" {
  expect format_answer(Answer { number: 7, depth: :known(1205), news: no_news })
    == "DEPTH 7 12.05\n"
  expect format_answer(Answer { number: 8, depth: :lost(:bubbles), news: no_news })
    == "DEPTH 8 unknown bubbles\n"
}

test "a drop-off says which way it was crossed" {
  from = Sounding { number: 3, time: Moment.epoch(), depth: 2000 }
  to = Sounding { number: 5, time: Moment.epoch(), depth: 450 }
  expect format_dropoff(Slope { from, to }) == "DROPOFF up pings=3-5 from=20.00 to=4.50\n"
}

expect [0, 5, 100, 409_600].map(length => meters(length)) == ["0.00", "0.05", "1.00", "4096.00"]

import ./ping { Sounding, Spot }
import ./sketch

const no_news = News { dropoff: none, schools: [] }

test "a depth is in meters, and an unknown one has a reason and no number" {
  expect format_answer(Answer { number: 7, depth: :known(1205), news: no_news }, 0)
    == "DEPTH 7 12.05\n"
  expect format_answer(Answer { number: 8, depth: :lost(:bubbles), news: no_news }, 0)
    == "DEPTH 8 unknown bubbles\n"
}

test "a drop-off says which way it was crossed" {
  from = Sounding { number: 3, time: Moment.epoch(), depth: 2000 }
  to = Sounding { number: 5, time: Moment.epoch(), depth: 450 }
  expect format_news(News { dropoff: Slope { from, to }, schools: [] }, 0)
    == "DROPOFF up pings=3-5 from=20.00 to=4.50\n"
}

test "a school is shown as it is now, and once it has passed, at its thickest" {
  first = Spot { number: 3, time: Moment.from_ms(600), depth: 2000 }
  last = Spot { number: 9, time: Moment.from_ms(1800), depth: 1500 }
  thickest = patches.find(sketch.profile([(500, 90), (600, 90)]), first)[0]
  latest = patches.find(sketch.profile([(725, 90)]), last)[0]
  school = School { first, latest, thickest }
  news = News { dropoff: none, schools: [:joined(2, 1), :below(1, school), :passed(1, school)] }
  expect format_news(news, 0).lines() == [
    "SCHOOL 2 joined 1",
    "SCHOOL 1 below pings=3-9 seconds=1.2 top=7.25 thickness=0.50 above-bottom=7.25",
    "SCHOOL 1 passed pings=3-9 seconds=1.2 top=5.00 thickness=1.50 above-bottom=13.50",
  ]
}

test "a line that's measured in a ping without a depth has no height" {
  first = Spot { number: 3, time: Moment.from_ms(600), depth: 2000 }
  last = Spot { number: 9, time: Moment.from_ms(1800), depth: none }
  thickest = patches.find(sketch.profile([(500, 90), (600, 90)]), first)[0]
  latest = patches.find(sketch.profile([(725, 90)]), last, least_depth: 1500)[0]
  school = School { first, latest, thickest }
  news = News { dropoff: none, schools: [:below(1, school), :passed(1, school)] }
  expect format_news(news, 0).lines() == [
    "SCHOOL 1 below pings=3-9 seconds=1.2 top=7.25 thickness=0.50 above-bottom=unknown",
    "SCHOOL 1 passed pings=3-9 seconds=1.2 top=5.00 thickness=1.50 above-bottom=13.50",
  ]
}

expect from_surface(1975, 25) == "20.00" and from_surface(409_600, 50) == "4096.50"
expect [0, 5, 100, 409_600].map(length => meters(length)) == ["0.00", "0.05", "1.00", "4096.00"]

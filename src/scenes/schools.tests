// Schools over a seabed are reported, and followed from ping to ping.
import server/scenarios
import ./boat { pings, reef, short, with_server }

with scenarios

test "a school with quiet water under it is reported" {
  with_server(() => {
    replies = short.play(pings(2, reef) + pings(4, reef + [(600, "150 150 150")]))
    expect replies.depths == "10.00 10.00 10.00 10.00 10.00 10.00"
    expect replies.news == [
      "SCHOOL 1 below pings=3-5 seconds=1.0 top=6.00 thickness=3.00 above-bottom=1.00",
      "SCHOOL 1 below pings=3-6 seconds=1.5 top=6.00 thickness=3.00 above-bottom=1.00",
      "SCHOOL 1 passed pings=3-6 seconds=1.5 top=6.00 thickness=3.00 above-bottom=1.00",
    ]
  })
}

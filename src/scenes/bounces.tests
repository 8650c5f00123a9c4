// A false bottom isn't the depth, even if bubbles hide the real one.
import server/scenarios
import ./boat { coarse, fine, medium, pings, send, with_server, written }

with scenarios

test "the depth is found between the bubbles and the second bottom" {
  with_server(() => {
    expect send("a", "PING 0 100 255 180 0 0 220 90 0 0 150 60\n") == "DEPTH 1 4.00\n"
  })
}

test "a third bottom that's stronger than the second isn't the depth, with the seabed as fish" {
  trip = pings(4, [
    (600, "230 110"),
    (1200, "200 100"),
    (1800, "210 100"),
    (2400, "160"),
    (3600, "90 60"),
  ])
  with_server(() => {
    replies = coarse.play(trip)
    expect replies.depths == "ambiguous ambiguous ambiguous ambiguous"
    expect replies.news == []
  })
}

test "a step down to twice the depth is followed under faint bubbles" {
  (top, foot) = ("255 255 60 60 60 60 220 120", "255 255 60 60 60 60 60 0 0 0 0 0 220 120")
  with_server(() => {
    expect fine.play(written([top, top, foot, foot, foot])).depths
      == "unconfirmed 1.50 unconfirmed 3.00 3.00"
  })
}

test "one speck of noise doesn't lose a shallow seabed for good" {
  (bare, speck) = ("255 255 255 0 0 0 0 200 110 0 0", "255 255 255 0 0 0 0 200 110 0 50")
  with_server(() => {
    expect fine.play(written([bare, bare, speck, bare, bare])).depths
      == "unconfirmed 1.75 1.75 1.75 1.75"
  })
}

test "surf that hides the seabed doesn't leave a later or a late bounce as the depth" {
  (calm, surf) = each(
    ("255 0 0 0 240 0 0 0 200 0 0 0 160 0", "255 ".repeat(9) + "0 0 0 160 0"),
    ("255 0 0 0 240 0 0 0 0 0 200 0", "255 ".repeat(5) + "0 0 0 0 0 200 0"),
  )

  with_server(() => {
    replies = medium.play(written([calm, calm, surf, surf, surf, calm]))
    expect replies.depths == "unconfirmed 2.00 bubbles bubbles bubbles 2.00"
    expect replies.news == []
  })
}

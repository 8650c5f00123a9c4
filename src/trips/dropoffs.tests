// Made-up steps, which get their drop-off though the echo changes near the lip.
import ../voyage { Layer }

type Lip = Int where 800 <= it <= 4000
type Height = Int where 350 <= it <= 500
type Stretch = Int where 0 <= it <= 400
type Pause = Int where 0 <= it <= 40

// The echo's fade lengthens by `stretch` over 4 s, and stays so for `pause` pings before the edge.
data Edge { lip: Lip, height: Height, stretch: Stretch, pause: Pause }

fn expect_one_dropoff(edge: Edge, spacing: Int, seed: Int) {
  rock = Layer { top: edge.lip, flat: 0, fade: 120, strength: 220 }
  ground = List.filled_by(30 + edge.pause, at => {
    Layer { ..rock, fade: rock.fade + edge.stretch * (at - 9).clamp(0, 20) / 20 }
  }) + List.filled(10, Layer { ..rock, top: edge.lip + edge.height })

  trip = voyage.sail(ground.map(layer => List.filled(1, layer)), spacing, seed)
  expect trip.dropoffs.map(slope => slope.is_down()) == [true]
}

test "any step gets its drop-off, however its upper side's echo grows downward" (
  edge: Edge,
  seed: u16,
) {
  set_time_limit(120s)
  expect_one_dropoff(edge, [5, 10, 25][seed % 3], seed)
}

test "a step gets its drop-off even if its upper side's echo stays as long as a thick school's" {
  edge = Edge { lip: 1800, height: 350, stretch: 400, pause: 30 }
  expect_one_dropoff(edge, each(5, 10, 25), each(0..5))
}

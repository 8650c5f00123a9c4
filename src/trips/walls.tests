// Made-up walls, which get their depths and one drop-off.
import ../dropoffs { Slope }
import ../echoes { Levels }
import ../ping { Ping }
import ../survey { Survey }
import ../voyage { Layer, level_ground }

type WallEnd = Int where 800 <= it <= 6400
type Pace = Int where 20 <= it <= 150

// The seabed falls by `pace` in each ping. Its echo is level for a tenth of its depth, or else
// fades over three tenths.
data Wall { top: WallEnd, foot: WallEnd, pace: Pace, is_fading: Bool, has_second: Bool }
  where top + 1200 <= foot

fn Wall.ground(self) -> List<Layer> {
  var ground = List.filled(8, level_ground(@top, 220))
  for top in @top + @pace..@foot by @pace {
    (flat, fade) = if @is_fading { (0, top * 3 / 10) } else { (top / 10, 100) }
    ground.push(Layer { top, flat, fade, strength: 220 })
  }

  ground + List.filled(8, level_ground(@foot, 220))
}

// Returns how many of the pings that had the wall in range got no depth.
fn cross_wall(wall: Wall, is_down: Bool, spacing: Int, seed: Int) -> Int {
  ground = if is_down { wall.ground() } else { wall.ground().reversed() }
  water = ground.map(layer => layer.with_second(if wall.has_second { 70 } else { 0 }))
  trip = voyage.sail(water, spacing, seed)

  // Rising from a floor at the very end of the range, a wall looks like a mound of fish until the
  // end of its echo has come well into range.
  is_like_fish = not is_down and voyage.range - 200 < wall.foot < voyage.range
  reach = if is_like_fish { voyage.range - 1200 } else { min(wall.foot, voyage.range) }

  var missed = 0
  for at, layer in ground {
    if trip.depths[at] is some(depth) {
      // As a wall begins to rise, a step of noise at the floor's depth looks like a school on it.
      is_like_floor =
        not is_down and layer.top > wall.foot - 300 and (depth - wall.foot).abs() < 100
      expect (depth - layer.top).abs() <= 150 or is_like_floor
    } else if wall.top < layer.top < reach {
      missed += 1
    }
  }

  if wall.top + 1000 > reach and is_like_fish and trip.dropoffs.is_empty() { return missed }

  expect trip.dropoffs.map(slope => slope.is_down()) == [is_down]
  ends = [trip.dropoffs[0].from.depth, trip.dropoffs[0].to.depth].sorted()
  unseen = if wall.foot + 100 > voyage.range { 200 + 4 * wall.pace } else { 0 }
  slack = 100 + 2 * spacing  // A wall's first meter may pass for a wobble in the level ground.
  expect (ends[0] - wall.top).abs() <= slack
  expect reach - unseen - slack <= ends[1] <= wall.foot + 100
  missed
}

test "nine in ten pings of the outer wall get their depth, going out or coming home" {
  set_time_limit(120s)
  (is_fading, has_second) = (each(false, true), each(false, true))
  wall = Wall { top: 800, foot: 6400, pace: 40, is_fading, has_second }
  expect cross_wall(wall, each(false, true), each(5, 10, 25), each(0..3)) <= 12
}

test "any wall gives its depths and one drop-off" (wall: Wall, is_down: Bool, seed: u16) {
  set_time_limit(120s)
  pings = (wall.foot - wall.top) / wall.pace
  expect cross_wall(wall, is_down, [5, 10, 25][seed % 3], seed) <= 6 + pings / 10
}

test "a wall's first long echo isn't taken for level ground at the end of the range" {
  wall = Wall { top: 1494, foot: 5842, pace: 27, is_fading: false, has_second: false }
  expect cross_wall(wall, false, 10, 4) <= 4
}

test "noise in a wall's echo isn't taken for a seabed under a school" {
  (top, foot, pace) = each((866, 2167, 20), (998, 2251, 47))
  wall = Wall { top, foot, pace, is_fading: false, has_second: false }
  expect cross_wall(wall, false, 25, 2) <= 6
}

test "a wall that looks like a mound of fish at first isn't broken in two" {
  wall = Wall { top: 800, foot: 5840, pace: 35, is_fading: true, has_second: false }
  expect cross_wall(wall, false, 25, 1199) <= 6
}

test "a wall is followed though its tail is out of range from the start" {
  wall = Wall { top: 4994, foot: 6194, pace: 22, is_fading: true, has_second: false }
  expect cross_wall(wall, true, 10, 1) <= 6
}

test "noise in a long fade doesn't keep losing a known wall" {
  wall = Wall { top: 3005, foot: 4630, pace: 28, is_fading: true, has_second: false }
  expect cross_wall(wall, false, 25, 23) <= 6
}

type Stride = Int where 200 <= it <= 1000
type Strides = List<Stride> where 4 <= it.size <= 12
type WallLength = Int where 150 <= it <= 350
type Interval = Int where 50 <= it <= 3000

test "any wall that moves one way by up to 10 m a ping has its depths by its third, and a drop-off" (
  strides: Strides,
  length: WallLength,
  is_fading: Bool,
  ms: Interval,
  is_down: Bool,
) {
  spacing = each(10, 25, 50)
  var faces: List<Int> = [500]
  for stride in strides { faces.push(faces[faces.size - 1] + stride) }
  if not is_down { faces.reverse() }

  var trip = Survey(Levels {}), found = List<Slope?>()
  for at in -3..faces.size + 3 {
    face = faces[at.clamp(0, faces.size - 1)] / spacing
    is_wall = 0 < at < faces.size - 1
    end = face + if is_wall { length / spacing } else { 50 / spacing }
    strengths: List<ping.Strength> = List.filled_by(13_000 / spacing, sample => {
      if is_wall and is_fading and face + 50 / spacing <= sample < end + 100 / spacing {
        150
      } else if face <= sample < end {
        200
      } else {
        0
      }
    })

    answer = trip.hear(Ping { time: Moment.from_ms(ms * at), spacing, strengths })
    expect answer.depth == :known(face * spacing)
      or (answer.depth is :lost(_) and (at < 3 or at == faces.size - 1))
    found.push(answer.news.dropoff)
  }

  found.push(trip.finish().dropoff)
  expect found.filter_map(slope => slope).map(slope => slope.is_down()) == [is_down]
}

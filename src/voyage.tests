// Sails over made-up water, with a range of 60 m and five noisy pings a second.
import math { tau }
import random
import ./dropoffs { Slope }
import ./echoes { Levels }
import ./open_water { Meters }
import ./ping { Ping, Spacing, Strength }
import ./survey { News, Survey }

pub const range = 6000

// An echo that keeps its strength for the length `flat`, and then fades evenly over `fade`. If
// it's ragged, its samples vary by 30 in all.
pub data Layer { top: Int, flat: Int, fade: Int = 0, strength: Int, is_ragged: Bool = false }

pub fn level_ground(depth: Int, strength: Int) -> Layer {
  Layer { top: depth, flat: 30, fade: 60, strength }
}

// Adds a second bottom, with this percentage of the layer's strength.
pub fn Layer.with_second(self, percent: Int) -> List<Layer> {
  [self, Layer { ..self, top: 2 * @top + 30, strength: @strength * percent / 100 }]
}

fn Layer.strength_at(self, depth: Int) -> Int {
  left = @top + @flat + @fade - depth
  if depth < @top or left <= 0 { return 0 }
  if left >= @fade { @strength } else { @strength * left / @fade }
}

// The boat rises and falls by `reach` either way, once in every `period` pings.
pub fn in_swell(water: [List<Layer>], reach: Int, period: F64) -> List<List<Layer>> {
  List.filled_by(water.size, at => {
    lift = (F64(reach) * (tau * F64(at) / period).sin()).to_int_clamped(-reach, reach)
    water[at].map(layer => Layer { ..layer, top: layer.top + lift })
  })
}

pub data Voyage { depths: List<Int?>, dropoffs: List<Slope>, schools: Int }

// `water` has the layers of each ping. The noise is bell-shaped, with a standard deviation of 15.
pub fn sail(water: [List<Layer>], spacing: Spacing, seed: Int, open: Meters? = none) -> Voyage {
  var rng = random.new(seed), trip = Survey(Levels {})
  trip.set_open(open)
  var depths = List<Int?>(), told = List<News>()
  for number, layers in water {
    strengths = List.filled_by(range / spacing, at => {
      var signal = 7  // With the noise, quiet water now and then reaches the echo level.
      for layer in layers {
        var strength = layer.strength_at(at * spacing)
        if layer.is_ragged and strength > 0 {
          for _ in 0..3 { strength += rng.between(-26, 26) }
        }

        signal = max(signal, strength)
      }

      for _ in 0..3 { signal += rng.between(-15, 15) }
      Strength(signal.clamp(0, 255))
    })

    answer = trip.hear(Ping { time: Moment.from_ms(200 * number), spacing, strengths })
    depths.push(if answer.depth is :known(depth) { some(Int(depth)) } else { none })
    told.push(answer.news)
  }

  told.push(trip.finish())
  schools = told.sum(news => news.schools.count(event => event is :passed(_, _)))
  Voyage { depths, dropoffs: told.filter_map(news => news.dropoff), schools }
}

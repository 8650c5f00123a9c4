part of strays

proof fn one_stray_adds_little(samples: [Strength], stray: Int, level: Int) {
  claim if every at, strength in samples {
    strength <= level + if at == stray { 24 } else { -25 }
  } {
    samples.sum(strength => min(strength, level + 30))
      <= samples.size * (level - 25) + if 0 <= stray < samples.size { 49 } else { 0 }
  }

  if samples.size > 0 {
    one_stray_adds_little(samples[..samples.size - 1], stray, level)
  }
}

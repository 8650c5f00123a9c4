// Words for the claims, in terms of depths and raw samples. They share no code or limit with what
// measures a ping, so a slip there can't change what they mean.

// Whether a bounce that's due at `due` could show at this depth. It's late by up to 50 cm of draft,
// give or take 20 cm and a sample.
pub spec fn is_bounce(depth: Int, due: Int, spacing: Int) -> Bool {
  -20 - spacing <= depth - due <= 70 + spacing
}

// The same for a third bottom, which is late by twice the draft.
pub spec fn is_third_bounce(depth: Int, first: Int, second: Int, spacing: Int) -> Bool {
  -20 - spacing <= depth - 3 * first <= 120 + spacing and is_bounce(depth, second * 3 / 2, spacing)
}

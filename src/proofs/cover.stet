part of cover

proof fn shows_plain_seabed(ping: Ping, levels: Levels, profile: Profile, face: Int) {
  require profile.strengths == ping.strengths, profile.spacing == ping.spacing
  require profile.levels == levels
  require profile.is_in_order(),
    has_bare_faces(profile.echoes, ping, levels, 0, ping.strengths.size)
  require every echo in profile.echoes {
    echo.fits(ping, levels)
      and echo.is_whole(ping, levels, profile.bubbles_end, profile.bubbles_end)
  }

  require is_plain_seabed(ping, levels, face)
  require profile.bubbles_end == echoes.surface_zone.ceil_div(ping.spacing) * ping.spacing
  claim profile.shows_only(face * ping.spacing)

  prove every echo in profile.echoes {
    (echo.top == 0 and echo.bottom <= profile.bubbles_end) or is_plain_echo(ping, face, echo)
  } by {
    is_surface_or_seabed(ping, levels, face, echo)
  }

  prove profile.echoes.size <= 2 by {
    if profile.echoes.size > 2 {
      prove profile.echoes[0].top < profile.echoes[1].top < profile.echoes[2].top
    }
  }
}

spec fn is_plain_echo(ping: Ping, face: Int, echo: Echo) -> Bool {
  echo.top == echo.face == face * ping.spacing
    and echo.is_hard
    and echo.is_bare()
    and echo.bottom - echo.top >= 15
    and ping.strengths.get(face) is some(strength)
    and echo.peak >= strength
}

proof fn is_surface_or_seabed(ping: Ping, levels: Levels, face: Int, echo: Echo) {
  spec bubbles = echoes.surface_zone.ceil_div(ping.spacing)

  require is_plain_seabed(ping, levels, face), echo.fits(ping, levels)
  require echo.is_whole(ping, levels, bubbles * ping.spacing, bubbles * ping.spacing)

  claim (echo.top == 0 and echo.bottom <= bubbles * ping.spacing) or is_plain_echo(ping, face, echo)

  (start, end) = (echo.top / ping.spacing, echo.bottom / ping.spacing)

  // Only two echoes begin anywhere, and the last sample of each says how long it is.
  prove start == 0 or start == face
  prove terms.is_loud(ping, levels, end - 1)
}

# wronglayout

A Stet package that spots words typed in the wrong keyboard layout. SPEC.md describes it.

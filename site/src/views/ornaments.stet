// The page's drawings.
import avatar { Avatar }

const leaves_a_side = 9

// A golden laurel wreath, around whatever it's given.
pub view Wreath(children: view(), ...div) {
  <div class="wreath" ...>
    <svg viewBox="-60 -60 120 120" aria-hidden="true">
      for side in [1, -1] {
        <g transform="scale({side} 1)">
          <path d="M3 48 A48 48 0 0 0 22 -42.7"/>
          for leaf in 0..leaves_a_side {
            <g transform="rotate({-12 - leaf * 17}) translate(0 48)">
              <ellipse cx="7" rx="7" ry="2.6" transform="rotate(28)"/>
              <ellipse cx="7" rx="7" ry="2.6" transform="rotate(-42)"/>
            </g>
          }
        </g>
      }
    </svg>
    <div class="middle">children()</div>
  </div>
}

// An envelope that lies open, or is closed with its owner's initial in wax.
pub view EnvelopeArt(name: Str, is_sealed: Bool, ...span) {
  <span class="envelope" class.sealed={is_sealed} aria-hidden="true" ...>
    <svg viewBox="0 0 160 150">
      <rect class="inside" y="45" width="160" height="105" rx="6"/>
      if not is_sealed {
        <path class="lining" d="M1 47 76 2q4-2 8 0l75 45-79 60z"/>
        <rect class="letter" x="18" y="28" width="124" height="100" rx="3"/>
        <path class="writing" d="M34 46h60M34 58h92M46 70h68"/>
      }
      <path class="pocket" d="M0 47l80 58 80-58v97q0 6-6 6H6q-6 0-6-6z"/>
      <path class="crease" d="M3 148l63-53M157 148 94 95"/>
      if is_sealed {
        <path class="flap" d="M5 45h150q6 1 3 5l-73 58q-5 3-10 0L2 50q-3-4 3-5z"/>
      }
    </svg>
    if is_sealed { <Avatar name={name} class="wax"/> }
  </span>
}

// The multipliers only scatter the pieces, so that they don't fall in a row.
pub view Confetti() {
  <div class="confetti" aria-hidden="true">
    for piece in 0..70 {
      <span
        style.left="{piece * 37 % 100}%"
        style.animation-delay="{piece * 263 % 1400}ms"
        style.animation-duration="{2200 + piece * 431 % 1300}ms"
      ></span>
    }
  </div>
}

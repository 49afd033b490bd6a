// The landscape behind the animals. meadow.css colors it for each season.

pub type Season = winter | autumn | spring

pub view Meadow(season: Season, runs_forward: Bool = false) {
  <svg
    class="meadow {season.name}"
    class.forward={runs_forward}
    viewBox="0 0 640 300"
    preserveAspectRatio="xMidYMax slice"
    aria-hidden="true"
  >
    <rect class="sky" width="640" height="300"/>
    <circle class="sun" r="24"/>
    <path
      class="cloud"
      d="M150 62a14 14 0 0 1 18-16a20 20 0 0 1 38 2a12 12 0 0 1 14 14zM420 88a11 11 0 0 1 14-13a16 16 0 0 1 30 2a10 10 0 0 1 11 11z"
    />
    <path class="far-hill" d="M0 150Q90 95 210 138T430 130T640 142V300H0z"/>
    <g transform="translate(560 112)">
      <path class="barn" d="M-30 44V12L0-10l30 22v32z"/>
      <path class="roof" d="M-36 15L0-12l36 27"/>
      <path class="door" d="M-11 44V20h22v24zM-11 20l22 24M11 20l-22 24"/>
    </g>
    <path class="near-hill" d="M0 182Q160 150 330 172T640 156V300H0z"/>
    <path class="fence" d="M130 172H520M130 186H520{posts()}"/>
    <g transform="translate(62 196)">
      <path class="bough" d="M0 0V-78M0-40l-24-30M0-54l22-28"/>
      <path
        class="leaves"
        d="M-34-58a24 24 0 0 1-4-44a28 28 0 0 1 48-20a26 26 0 0 1 32 30a22 22 0 0 1-14 36z"
      />
    </g>
    // While time runs backward, snow, leaves and petals all fall upward.
    for n in 0..18 {
      <circle
        class="mote"
        cx={n * 137 % 640}
        cy="300"
        r={2 + n % 3}
        style.animation-delay="{n * -830}ms"
      />
    }
  </svg>
}

fn posts() -> Text { List.filled_by(10, n => "M{145 + n * 40} 162v34").join("") }

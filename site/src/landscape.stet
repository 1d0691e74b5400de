// The steppe behind the wall. It's drawn far wider than the view, to fill any window. Its colors
// come from the season, in style.css.

pub view Landscape(ground: F64) {
  <g transform="translate(0 {ground})" aria-hidden="true">
    <circle class="halo" cx="-340" cy="-290" r="74"/>
    <circle class="sun" cx="-340" cy="-290" r="44"/>
    <g class="clouds">
      <Cloud x={-640} y={-400}/>
      <Cloud x={330} y={-350}/>
      <Cloud x={620} y={-440}/>
    </g>
    for repeat in -2..=2 {
      <g transform="translate({repeat * 1800 - 900} 0)"><Ranges/></g>
    }
    <rect class="grass" x="-4500" y="-46" width="9000" height="4000"/>
    <path class="near-grass" d="M-4500 60H-900Q-500 10 0 34T900 20H4500V4000H-4500z"/>
    <FarHouse x={-470} y={-44} size={0.9}/>
    <FarHouse x={-560} y={-50} size={0.65}/>
    <FarHouse x={560} y={-50} size={0.7}/>
    <g class="passing">
      for repeat in -1..=2 { <g transform="translate({repeat * 1900} 0)"><Tufts/></g> }
    </g>
  </g>
}

view Ranges() {
  <path
    class="peaks"
    d="M0-150l120-70 70 40 130-110 110 90 70-30 150 100 130-50 120 40 160-70 80 30 150-130 120 110 70-30 160 100 161-20V0H0z"
  />
  <path
    class="snow"
    d="M320-290l50 41-30-5-16 18-18-19-36 7zM1290-310l52 48-30-8-18 20-20-21-40 10z"
  />
  <path class="hills" d="M0-80Q200-150 420-100T860-80T1320-105T1801-80V0H0z"/>
}

view Cloud(x: F64, y: F64) {
  <path
    class="cloud"
    transform="translate({x} {y})"
    d="M0 0a16 16 0 0 1 8-30a30 30 0 0 1 54-12a22 22 0 0 1 36 12a16 16 0 0 1 10 30z"
  />
}

view FarHouse(x: F64, y: F64, size: F64) {
  <g transform="translate({x} {y}) scale({size})">
    <path class="felt" d="M-40 4v-26l32-18h16l32 18v26z"/>
    <path class="rope" d="M-40-21h80M-40-10h80"/>
    <rect class="far-door" x="-7" y="-16" width="14" height="20"/>
  </g>
}

// The odd multipliers scatter the tufts, the same way each time.
view Tufts() {
  live strokes = List.filled_by(44, tuft => {
    "M{tuft * 397 % 1900 - 950} {tuft * 61 % 190 - 26}l-6-9m8 9l1-13m2 13l7-8"
  })

  <path class="tuft" d={@strokes.join("")}/>
}

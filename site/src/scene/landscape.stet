// The countryside behind a house. It runs far past the picture's edges, so that it fills a frame of
// any shape.
import ./layout { Frame }

pub view Landscape(wall: Frame) {
  <g transform="translate({wall.width / 2} {wall.height})">
    <g class="stars">
      for i in 0..90 {
        <circle cx={i * i * 37 % 1100 - 550} cy={-90 - i * 53 % 420} r={0.7 + F64(i % 3) * 0.3}/>
      }
    </g>
    <Cloud x={-wall.width / 2 - 50} y={-wall.height - 40}/>
    <Cloud x={wall.width / 2 + 30} y={-wall.height + 10}/>
    <path class="far-hills" d="M-2000 0v-60H-700q180 -110 380 -30t400 -10t380 10t300 30H2000v60z"/>
    <path class="near-hills" d="M-2000 0v-30H-640q160 10 300 -16t360 6t340 -4t360 14H2000v30z"/>
    <Tree x={-wall.width / 2 - 56}/>
    <Tree x={wall.width / 2 + 150}/>
    <rect class="grass" x="-2000" y="-2" width="4000" height="400"/>
    <rect class="footing" x={-wall.width / 2 - 6} width={wall.width + 12} height="7" rx="2"/>
    <Mailbox x={wall.width / 2 + 52}/>
  </g>
}

view Cloud(x: Int, y: Int) {
  <path
    class="cloud"
    d="M{x} {y}a11 11 0 0 1 3 -22a19 19 0 0 1 36 -7a14 14 0 0 1 23 9a10 10 0 0 1 0 20z"
  />
}

view Tree(x: Int) {
  <g transform="translate({x} 0)">
    <path class="leaves" d="M-18 -40a22 22 0 0 1 -9 -40a27 27 0 1 1 54 0a22 22 0 0 1 -9 40z"/>
    <path class="wood" d="M0 2v-66m0 20l-12 -14m12 4l11 -16"/>
  </g>
}

view Mailbox(x: Int) {
  <g transform="translate({x} 0)">
    <path class="wood" d="M0 10v-44"/>
    <path class="mailbox" d="M-17 -32v-10a9 9 0 0 1 9 -9h16a9 9 0 0 1 9 9v10z"/>
    <path class="mail-flag" d="M3 -39v-22h12v7h-9v15z"/>
  </g>
}

// The roofs' textures, which every picture on the page shares.
pub view Textures() {
  <svg class="textures" aria-hidden="true">
    <pattern id="slates" width="16" height="20" patternUnits="userSpaceOnUse">
      <rect width="16" height="20" fill="#66788f"/>
      <path
        d="M0 2a8 8 0 0 0 16 0M-8 12a8 8 0 0 0 16 0a8 8 0 0 0 16 0"
        fill="none"
        stroke="#4d5c70"
      />
    </pattern>
    <pattern id="straw" width="14" height="22" patternUnits="userSpaceOnUse">
      <rect width="14" height="22" fill="#d6b468"/>
      <path d="M2 1l1 9M7 8l-1 11M11 2v8M12 14l1 7" stroke="#b08c44"/>
    </pattern>
    <pattern id="boards" width="20" height="11" patternUnits="userSpaceOnUse">
      <rect width="20" height="11" fill="#e6d8bb"/>
      <path d="M0 1h20" stroke="#bfae8b"/>
    </pattern>
  </svg>
}

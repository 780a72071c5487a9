// Things that were bought for their own sake.

pub view Household() {
  <g id="art-pen" transform="rotate(32 50 54)">
    <path d="M46 6h8v9h-8zM43 82h14l-7 18z" fill="#cfd6dc"/>
    <rect x="43" y="13" width="14" height="70" rx="3" fill="#3f8fd2"/>
    <path d="M43 62h14v21H43z" fill="#27486e"/>
    <path d="M57 19h4v26"/>
  </g>
  <g id="art-toothbrush" transform="rotate(28 50 54)">
    <path d="M35 10h13v22H35z" fill="#fff"/>
    <path d="M36 15.5h11M36 21h11M36 26.5h11" stroke="#5cc3c0"/>
    <path d="M47 10q4-6 7 0v34q4 10 4 22v28c0 8-14 8-14 0V66q0-12 3-22z" fill="#f08a4b"/>
    <path d="M51 62v26" stroke="#fff" stroke-width="4"/>
  </g>
  <g id="art-sponge">
    <rect x="14" y="58" width="72" height="38" rx="7" fill="#f8d94e"/>
    <path d="M14 66v-8q0-7 7-7h58q7 0 7 7v8z" fill="#3d8a57"/>
    <path
      d="M25 76h.1M36 87h.1M48 75h.1M62 88h.1M74 77h.1M77 88h.1"
      stroke="#d3a520"
      stroke-width="4"
    />
  </g>
  <g id="art-bucket">
    <path d="M20 44c0-42 60-42 60 0" stroke-width="2.5"/>
    <path d="M20 46h60l-8 50H28z" fill="#e8503a"/>
    <rect x="16" y="40" width="68" height="8" rx="3" fill="#f27a66"/>
    <path d="M62 48l-5 11 7 6-6 13"/>
    <path d="M29 55l4 32" stroke="#f9b0a2" stroke-width="3"/>
  </g>
  <g id="art-duck">
    <path d="M24 42l-15 4q5 8 17 6z" fill="#f08a2b"/>
    <path d="M30 58a18 18 0 1 1 22-1q20 8 36-7 8 46-38 46-30 0-30-21 0-11 10-17z" fill="#ffd93b"/>
    <path d="M44 72q8 16 28-1"/>
    <path d="M34 39h.1" stroke-width="4.5"/>
  </g>
  <g id="art-pan">
    <path d="M64 58l26-32q8 0 6 7L70 65z" fill="#7a4a2b"/>
    <path d="M5 70l6 16c8 13 52 13 60 0l6-16z" fill="#77838e"/>
    <ellipse cx="41" cy="70" rx="36" ry="15" fill="#aab4bd"/>
    <ellipse cx="41" cy="73" rx="27" ry="9" fill="#4b4f55" stroke="none"/>
  </g>
  <g id="art-mug">
    <path d="M68 53c26-4 26 35 0 32v-8c14 2 14-18 0-16z" fill="#5c8fcf"/>
    <path d="M20 42h22l7 11 6-11h14v46q0 8-8 8H28q-8 0-8-8z" fill="#5c8fcf"/>
    <path d="M29 56h.1M36 72h.1M28 86h.1M60 64h.1M58 85h.1" stroke="#fff" stroke-width="6"/>
    <path d="M49 53l-4 10 6 7-3 10"/>
  </g>
  <g id="art-drinking_glass">
    <path d="M28 30h26l6 9 4-9h8l-6 66H34z" fill="#e3f3f4"/>
    <path d="M33 86h34l-1 10H34z" fill="#b9dcdf"/>
    <path d="M36 38l3 40" stroke="#fff" stroke-width="3.5"/>
    <path d="M60 39l-3 9 3 6"/>
  </g>
  <g id="art-spoon" transform="rotate(28 50 54)">
    <path d="M46 44C28 36 36 6 50 6s22 30 4 38l1 52c0 6-10 6-10 0z" fill="#d9a566"/>
    <ellipse cx="50" cy="24" rx="7" ry="11" fill="#bf8747" stroke="none"/>
  </g>
  <g id="art-shirt">
    <path d="M38 26q12 13 24 0l15 5 17 20-13 10-8-8v43H27V53l-8 8L6 51l17-20z" fill="#fffaf0"/>
    <path
      d="M28 56h44M28 67h44M28 78h44M28 89h44M24 45h52"
      stroke="#e2574c"
      stroke-width="4.5"
      stroke-linecap="butt"
    />
  </g>
  <g id="art-hair_dryer">
    <path d="M62 84c0 16-24 12-24 4H28"/>
    <path d="M20 84h9v8h-9zm0 2h-5m5 4h-5" fill="#4b4f55"/>
    <path d="M54 50h16l-2 35H56z" fill="#d4618f"/>
    <path d="M22 29l42-8a19 19 0 1 1 0 38l-42-8z" fill="#ec86af"/>
    <path d="M11 27l11 2v22l-11 2z" fill="#4b4f55"/>
    <circle cx="66" cy="40" r="9" fill="#fbd3e3"/>
  </g>
  <g id="art-bulb">
    <path d="M41 78h18v12l-5 6h-8l-5-6z" fill="#c5ced6"/>
    <path d="M32 58a25 25 0 1 1 36 0z" fill="#fff8d9"/>
    <path d="M32 58h36l-8 20H40z" fill="#f1f1ee"/>
    <path d="M41 83h18M41 88h18"/>
    <path d="M33 40q1-12 12-16" stroke="#fff" stroke-width="3.5"/>
  </g>
  <g id="art-battery">
    <path d="M45 29h10v6H45z" fill="#cfd6dc"/>
    <rect x="36" y="34" width="28" height="62" rx="3" fill="#43474d"/>
    <path d="M36 55V37q0-3 3-3h22q3 0 3 3v18z" fill="#e09a4a"/>
    <path d="M45 45h10m-5-5v10"/>
    <path d="M52 63l-7 12h5l-2 11 8-14h-5z" fill="#ffe27a" stroke="none"/>
  </g>
  <g id="art-lump">
    <path
      d="M42 42l-7-15 15 4 14-5-6 16c30 12 34 54 4 54H38C8 96 12 54 42 42z"
      fill="currentColor"
    />
    <path d="M40 42h20" stroke-width="3.5"/>
    <path d="M43 64c0-10 15-10 15 0 0 6-8 5-8 12m0 7h.1" stroke-width="3"/>
  </g>
}

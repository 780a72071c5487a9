// Kitchen scraps, and the stains that go on top of any drawing.

pub view Leftovers() {
  <g id="art-banana_peel">
    <path d="M48 30h6l1 10h-8z" fill="#6b4a2b"/>
    <path
      d="M47 40h8q8 12 9 26 4 18 30 22-22 14-38-10H44Q28 102 6 88q28-4 32-24 2-14 9-24z"
      fill="#f8d54a"
    />
    <path d="M42 64q9-6 18 0 2 20-11 32-9-12-7-32z" fill="#fbe581"/>
    <path d="M51 49v3M29 83l3-2M74 85l3 1" stroke="#8a6230"/>
  </g>
  <g id="art-apple_core">
    <path d="M36 50q16 16 0 33h28q-16-17 0-33z" fill="#fff3cf"/>
    <path
      d="M28 50q4-18 22-12 18-6 22 12-22 6-44 0zM28 82q22-5 44 0-5 18-22 13-17 5-22-13z"
      fill="#d8402f"
    />
    <path d="M50 38q0-9 4-14" stroke-width="2.5"/>
    <path d="M53 30q8-11 17-5-7 10-17 5z" fill="#6db35a"/>
    <path d="M48 63v3M53 68v3" stroke-width="2.5"/>
  </g>
  <g id="art-eggshells">
    <path d="M52 66l7 6 6-9 6 9 7-8 5 8 7-4c2 37-42 38-38-2z" fill="#f3d9bb"/>
    <path d="M10 62l8 4 4-10 8 7 6-10 6 9 9-5c16 48-44 54-41 5z" fill="#e9b987"/>
  </g>
  <g id="art-cucumber">
    <path d="M39 22c0-16 21-16 22 0q3 32 0 62c-1 16-22 16-22 0q3-30 0-62z" fill="#4f9a4a"/>
    <path d="M46 22q2 30 0 62M54 22q2 30 0 62" stroke="#8cc97a"/>
    <path d="M56 34h.1M45 74h.1M49 78h.1" stroke="#e6efe4" stroke-width="7"/>
  </g>
  <g id="art-flowers">
    <path
      d="M48 96C52 40 34 22 22 48M52 96C46 24 70 14 79 44M50 96q2-40-2-64"
      stroke="#5d8a3c"
      stroke-width="3"
    />
    <path d="M50 88q4-26 24-18-12 4-24 18z" fill="#8aa84f"/>
    <path d="M14 66c-6-24 22-26 16 2l-5-5-3 6-3-6z" fill="#d4618f"/>
    <path d="M72 62c-8-26 22-28 17-2l-5-4-3 7-4-6z" fill="#f0a93b"/>
    <path d="M38 16c-4 26 24 24 18-1l-5 5-4-7-4 7z" fill="#d8402f"/>
  </g>
  <g id="art-coffee_filter">
    <path d="M12 50q38-22 76 0L64 96H36z" fill="#d9b98c"/>
    <path d="M18 51q32-15 64 0-32 14-64 0z" fill="#4a2f1d"/>
    <path d="M27 75q23 8 46 0L63 95H37z" fill="#9a6a3c" stroke="none"/>
  </g>
  <g id="art-a_bit_dirty" fill="#8a5a2b" fill-opacity=".55" stroke="none">
    <path d="M2 6q5-5 8 0t-2 6-6-6z"/>
    <circle cx="-5" cy="13" r="1.5"/>
  </g>
  <g id="art-very_dirty" fill="#6f4a1f" fill-opacity=".65" stroke="none">
    <path d="M-9-4q5-8 11-3t8 3 0 8v8q-2 4-4 0V7q-4 2-6 0v11q-2 4-4 0V5q-8-2-5-9z"/>
    <circle cx="-9" cy="12" r="1.8"/>
    <circle cx="8" cy="-11" r="1.5"/>
  </g>
}

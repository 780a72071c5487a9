// Lids are 60 wide and sleeves are 60 by 50, both around the centre, so they scale to any object.

pub view Covers() {
  <g id="art-cap">
    <path d="M20 34v32c0 10 60 10 60 0V34z" fill="currentColor"/>
    <ellipse cx="50" cy="34" rx="30" ry="8" fill="currentColor"/>
    <path d="M32 47v18M50 49v18M68 47v18" stroke-opacity=".4"/>
  </g>
  <g id="art-crown_cap">
    <path d="M24 42q2-8 12-8h28q10 0 12 8l8 24-12-4-10 6-12-5-12 5-10-6-12 4z" fill="#f3c64b"/>
    <path d="M34 47l-3 9M50 47v9M66 47l3 9" stroke-opacity=".4"/>
  </g>
  <g id="art-flat_lid">
    <path d="M20 47v7c0 8 60 8 60 0v-7z" fill="currentColor"/>
    <ellipse cx="50" cy="47" rx="30" ry="7" fill="currentColor"/>
    <ellipse cx="50" cy="47" rx="21" ry="3.5" stroke-opacity=".35"/>
  </g>
  <g id="art-foil_lid">
    <path d="M20 50c0-8 34-9 48-6q6-2 10-11 10 3 8 10-2 6-6 8c-4 9-60 9-60-1z" fill="#dbe2e8"/>
    <path d="M30 49q14-4 30-2M70 48q7-3 10-11" stroke="#fff"/>
  </g>
  <g id="art-coffee_lid">
    <path d="M26 49l3-10h14l2 3h26l3 7z" fill="#4b4f55"/>
    <rect x="20" y="48" width="60" height="7" rx="2.5" fill="#5f646b"/>
  </g>
  <g id="art-band">
    <path d="M20 25h60l-5 50H25z" fill="#e9a58f"/>
    <path d="M22.2 36h55.6l-.6 6H22.8z" fill="#fff6de" stroke="none"/>
    <path d="M50 68C28 52 44 42 50 52c6-10 22 0 0 16z" fill="#c8384b"/>
  </g>
  <g id="art-paper_label">
    <path d="M20 25q30 9 60 0v46q-30 9-60 0z" fill="#fff6de"/>
    <ellipse cx="50" cy="54" rx="15" ry="16" fill="#d8402f"/>
    <path d="M50 45l-9-2 6-3 3-6 3 6 6 3z" fill="#6db35a"/>
  </g>
  <g id="art-film">
    <path
      d="M20 25l15 1 15-1 15 1 15-1-1 25 1 25-15-1-15 1-15-1-15 1 1-25z"
      fill="#d9f1fb"
      fill-opacity=".6"
    />
    <path d="M28 42l20-10M28 48l34-17M52 68l20-10" stroke="#fff"/>
  </g>
}

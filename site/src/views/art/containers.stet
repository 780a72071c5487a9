// Cups, jars, bottles and cans.

pub view Containers() {
  <g id="art-cup">
    <path d="M22 36h56l-8 56q-.6 4-5 4H35q-4.4 0-5-4z" fill="#fffdf8"/>
    <path d="M18 32h64v4H18z" fill="#fffdf8"/>
    <path d="M35 44l3 44M50 44v44M65 44l-3 44" stroke="#e0d9cb"/>
  </g>
  <g id="art-coffee_cup">
    <path d="M26 26h48l-7 67q-.4 3-3 3H36q-2.6 0-3-3z" fill="#fffaf0"/>
    <path d="M31.8 82h36.4l-.6 6H32.4z" fill="#2f7d6d" stroke="none"/>
    <rect x="24" y="23" width="52" height="4" rx="2" fill="#fffaf0"/>
    <ellipse cx="50" cy="56" rx="7" ry="10" fill="#7a4a2b"/>
    <path d="M50 46q-4 5 0 10t0 10"/>
  </g>
  <g id="art-tub">
    <path d="M14 56h72l-6 35q-1 5-6 5H26q-5 0-6-5z" fill="#ffe27a"/>
    <path d="M11 52h78v5H11z" fill="#fff3c4"/>
    <ellipse cx="50" cy="76" rx="20" ry="12" fill="#fffdf8"/>
    <path d="M39 80q11-18 22 0z" fill="#f6a821"/>
  </g>
  <g id="art-tray">
    <path d="M20 52h60l12 14H8z" fill="currentColor"/>
    <path d="M24 56h52l8 10H16z" fill="#000" fill-opacity=".14" stroke="none"/>
    <path d="M11 69h78l-7 23q-1 4-5 4H23q-4 0-5-4z" fill="currentColor"/>
    <rect x="6" y="65" width="88" height="5" rx="2.5" fill="currentColor"/>
    <path d="M26 76l2 14M38 76l1 14M50 76v14M62 76l-1 14M74 76l-2 14" stroke-opacity=".4"/>
  </g>
  <g id="art-jar">
    <path d="M31 32h38v8q8 4 8 12v36q0 8-8 8H31q-8 0-8-8V52q0-8 8-12z" fill="#d9efec"/>
    <path d="M31 36h38" stroke-opacity=".5"/>
    <path d="M27 86q10-4 22 0t24-1v3q0 4-5 4H32q-5 0-5-4z" fill="#d9772f" stroke="none"/>
    <rect x="36" y="55" width="32" height="22" rx="4" fill="#fffaf0"/>
    <path d="M42 63h20M45 69h14" stroke="#c8384b"/>
    <path d="M29 53v24" stroke="#fff" stroke-width="3"/>
  </g>
  <g id="art-wine_bottle">
    <path d="M45 9h10v20c0 8 9 9 9 20v43q0 4-4 4H40q-4 0-4-4V49c0-11 9-12 9-20z" fill="#5c9a58"/>
    <path d="M36 58h28v26H36z" fill="#fff6de"/>
    <circle cx="50" cy="67" r="4" fill="#8c3a62"/>
    <path d="M43 77h14"/>
    <path d="M40.5 53q0-7 4-11" stroke="#bfe3b4" stroke-width="2.5"/>
  </g>
  <g id="art-beer_bottle">
    <path d="M45 13h10l2 24q7 6 7 15v40q0 4-4 4H40q-4 0-4-4V52q0-9 7-15z" fill="#9a5a24"/>
    <path d="M44.2 23h11.6l.7 9H43.5z" fill="#f3c64b"/>
    <ellipse cx="50" cy="71" rx="12" ry="15" fill="#fff6de"/>
    <use href="#art-deposit" transform="translate(50 71)"/>
    <path d="M40.5 54q0-6 4-11" stroke="#dba871" stroke-width="2.5"/>
  </g>
  <g id="art-water_bottle">
    <path
      d="M44 12h12v6q11 7 11 20v26q-3 3 0 6v20q0 6-6 6-4 0-5-3-6 6-12 0-1 3-5 3-6 0-6-6V70q3-3 0-6V38q0-13 11-20z"
      fill="#d3ecf8"
    />
    <path d="M33 41h34v20H33z" fill="#fff"/>
    <rect x="43" y="6" width="14" height="7" rx="1.5" fill="#3f8fd2"/>
    <use href="#art-deposit" transform="translate(50 51)"/>
    <path d="M38 76h24M38 83h24" stroke="#8fc3de"/>
  </g>
  <g id="art-squeeze_bottle">
    <path
      d="M43 18h14v7q14 3 14 20l-3 45q-.4 6-6 6H38q-5.6 0-6-6l-3-45q0-17 14-20z"
      fill="#b79be0"
    />
    <rect x="38" y="46" width="24" height="36" rx="11" fill="#fffdf8"/>
    <path d="M50 54q11 14 0 18-11-4 0-18z" fill="#5cc3c0"/>
    <path d="M34 44q0-9 7-13" stroke="#e9dcfb" stroke-width="2.5"/>
  </g>
  <g id="art-tube">
    <path d="M43 24l-7 6-1 30-5 30h40l-5-30-1-30-7-6z" fill="#fffdf8"/>
    <path d="M35.5 46q15 8 29-4l.4 14q-15 12-30.3 6z" fill="#3fb6a8"/>
    <path d="M33.7 68q16 6 31.5-6l.8 5q-16 12-33 6z" fill="#e2574c" stroke="none"/>
    <path d="M29 90h42v6H29zM44 14h12l1 10H43z" fill="#e8e4da"/>
  </g>
  <g id="art-tin">
    <ellipse cx="56" cy="25" rx="21" ry="9" transform="rotate(18 56 25)" fill="#e3e8ec"/>
    <path d="M26 40v50c0 8 48 8 48 0V40z" fill="#c5ced6"/>
    <ellipse cx="50" cy="40" rx="24" ry="6" fill="#8c98a3"/>
    <path d="M26 57q24 9 48 0M26 66q24 9 48 0M26 75q24 9 48 0" stroke-opacity=".45"/>
  </g>
  <g id="art-drink_can">
    <path d="M35 26h30l5 8v55l-4 7H34l-4-7V34z" fill="#cfd6dc"/>
    <path d="M30 34h40v55H30z" fill="#d8402f"/>
    <path d="M30 55q12-16 22-7t18-7v7q-8 15-19 6t-21 7z" fill="#fff" stroke="none"/>
    <rect x="33" y="23" width="34" height="4" rx="2" fill="#e8ecef"/>
    <use href="#art-deposit" transform="translate(55 75)"/>
  </g>
  <g id="art-spray_can">
    <path d="M45 12h10v10H45z" fill="#fffdf8"/>
    <path d="M35 34q2-13 15-13t15 13v62H35z" fill="#cfd6dc"/>
    <path d="M35 36h30v55H35z" fill="#27486e"/>
    <path d="M53 46L42 65h8l-3 16 12-21h-8z" fill="#7fe0d4" stroke="none"/>
  </g>
  <g id="art-deposit" stroke-width="1.3">
    <circle r="7.5" fill="#fff"/>
    <path d="M-3 4h4a3.3 3.3 0 0 0 0-6.6h-5m2.5-2.4L-4-2.6l2.5 2.4"/>
  </g>
}

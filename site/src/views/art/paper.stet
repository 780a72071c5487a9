// Boxes, bags and things to read.

pub view Paper() {
  <g id="art-milk_carton">
    <path d="M29 38l6-18h30l6 18v58H29z" fill="#fffdf8"/>
    <path d="M35 14h30v6H35zM29 74q10-8 21 0t21 0v22H29z" fill="#4f9bd9"/>
    <path d="M29 38h42"/>
    <path d="M45 27h10v5H45z" fill="#e8e4da"/>
    <path d="M50 45q14 17 0 21-14-4 0-21z" fill="#d3ecf8"/>
  </g>
  <g id="art-cereal_box">
    <path d="M70 20l10-6v75l-10 7z" fill="#d9822b"/>
    <path d="M20 20l10-6h50l-10 6z" fill="#f7d9a0"/>
    <path d="M20 20h50v76H20z" fill="#f9b23c"/>
    <rect x="27" y="29" width="36" height="14" rx="4" fill="#d8402f"/>
    <path d="M31 67q2-8 8-5 5-7 11-1 8-2 9 6z" fill="#ffe9a8"/>
    <path d="M27 67h36q-1 18-18 18T27 67z" fill="#fffdf8"/>
  </g>
  <g id="art-parcel">
    <path d="M72 48l18-14v46L72 96z" fill="#b9854e"/>
    <path d="M10 48l18-14h62L72 48z" fill="#e3b983"/>
    <path d="M10 48h62v48H10z" fill="#d3a267"/>
    <path d="M35 48l18-14h12L47 48v14l-3-2-3 2-3-2-3 2z" fill="#f1ddb4"/>
    <path d="M17 74h24v15H17z" fill="#fffdf8"/>
    <path d="M21 79h15M21 84h9M60 89V76l-4 4m4-4l4 4"/>
  </g>
  <g id="art-pizza_box">
    <path d="M22 62l-3-44h62l-3 44z" fill="#efdcb8"/>
    <path d="M22 62h56l16 25H6z" fill="#e6cda0"/>
    <path d="M6 87h88v9H6z" fill="#d3b27c"/>
    <ellipse cx="50" cy="75" rx="26" ry="8" fill="#d9a441" stroke="none"/>
    <path d="M38 29q12-6 24 0L50 54z" fill="#f8cf55"/>
    <path d="M46 34h.1M54 36h.1M50 43h.1" stroke="#d8402f" stroke-width="4.5"/>
  </g>
  <g id="art-egg_box">
    <path d="M10 74h80l-5 22H68l-4-12-4 12H40l-4-12-4 12H15z" fill="#b5c99a"/>
    <path d="M17 50h66l7 24H10z" fill="#c8d9ae"/>
    <path d="M7 72h86v4H7z" fill="#b5c99a"/>
    <path d="M32 54h36l2 14H30z" fill="#fffaf0"/>
    <path d="M50 56c5 0 7 10 0 10s-5-10 0-10z" fill="#e9b987"/>
  </g>
  <g id="art-crisp_bag">
    <path
      d="M22 20l7 3 7-3 7 3 7-3 7 3 7-3 7 3 7-3-3 10q7 28 0 57l3 9H22l3-9q-7-29 0-57z"
      fill="#e8503a"
    />
    <path d="M25 30h50M25 87h50"/>
    <ellipse cx="50" cy="46" rx="18" ry="8" fill="#fffaf0"/>
    <path d="M34 72q6-15 19-10-3 17-19 10zM47 78q4-15 19-12-2 17-19 12z" fill="#f8cf55"/>
  </g>
  <g id="art-carrier_bag">
    <path d="M23 14h12q-2 24 15 24t15-24h12q0 22 5 34l-2 48H20l-2-48q5-12 5-34z" fill="#eef6f8"/>
    <path d="M27 48l1 38M73 48l-1 38" stroke="#bcd3da"/>
    <circle cx="50" cy="66" r="13" fill="#56ab6b"/>
    <path d="M43 67q7 8 14 0" stroke="#fff" stroke-width="2.5"/>
  </g>
  <g id="art-newspaper">
    <path d="M16 34h74v56q0 6-6 6H16z" fill="#dedacf"/>
    <path d="M10 28h72v62q0 6 4 6H16q-6 0-6-6z" fill="#f4f1e8"/>
    <path d="M18 38h56" stroke-width="6" stroke-linecap="butt"/>
    <path d="M18 49h26v22H18z" fill="#9db8c9"/>
    <path d="M51 50h23M51 57h23M51 64h23M51 71h23M18 79h56M18 86h40" stroke-opacity=".55"/>
  </g>
  <g id="art-magazine">
    <path d="M22 18h56v76H22z" fill="#ef8f8f"/>
    <path d="M29 28h42" stroke="#fff" stroke-width="7" stroke-linecap="butt"/>
    <circle cx="61" cy="50" r="8" fill="#ffe27a"/>
    <path d="M22 80l18-27 14 19 8-8 16 18v12H22z" fill="#2f7d6d"/>
    <path d="M28 87h22" stroke="#fff"/>
  </g>
  <g id="art-envelope">
    <rect x="8" y="44" width="84" height="52" rx="2" fill="#fffdf8"/>
    <rect x="16" y="71" width="38" height="17" rx="3" fill="#d3ecf8"/>
    <path d="M72 50h14v16H72z" fill="#e2574c"/>
    <path d="M21 77h26M21 82h17M50 55q4-3 8 0t8 0 8 0M50 61q4-3 8 0t8 0 8 0" stroke-opacity=".6"/>
  </g>
  <g id="art-receipt">
    <path d="M31 14h40q-6 40-1 82l-5-4-5 4-5-4-5 4-5-4-5 4-5-4-5 4q-5-42 1-82z" fill="#fff"/>
    <path d="M42 24h17M35 66h28" stroke-width="2.5"/>
    <path
      d="M35 36h15m7 0h6M34 43h18m5 0h6M34 50h12m11 0h5M34 57h16m7 0h5M37 75v9m4-9v9m3-9v9m5-9v9m3-9v9m5-9v9m4-9v9"
      stroke-opacity=".6"
    />
  </g>
  <g id="art-paper_roll">
    <path d="M33 32v59c0 7 34 7 34 0V32z" fill="#cdb08a"/>
    <ellipse cx="50" cy="32" rx="17" ry="6" fill="#8a7052"/>
    <path d="M33 62q20-2 34-18M33 88q20-2 34-18" stroke-opacity=".5"/>
    <path d="M58 52l18 2-2 8 4 8-20-3 3-7z" fill="#fff"/>
  </g>
  <g id="art-tissue">
    <path d="M24 90l-8-20 12-9 2-17 18 4 16-10 7 19 14 10-8 14-2 13-28 2z" fill="#fff"/>
    <path d="M28 61l16 8 4-21M44 69l-6 17M71 57L58 70l19 11M58 70l-4 14" stroke="#b9c0c6"/>
  </g>
}

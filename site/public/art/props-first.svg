<svg xmlns="http://www.w3.org/2000/svg" viewBox="0 0 160 700" width="160" height="700">
  <defs>
    <path id="star" d="M0-6l1.7 3.8 4 .4-3 2.8.9 4L0 2.9-3.6 5l.9-4-3-2.8 4-.4z"/>
  </defs>
  <g fill="#fff" opacity=".22">
    <circle cx="80" cy="50" r="48"/>
    <circle cx="80" cy="150" r="48"/>
    <circle cx="80" cy="250" r="48"/>
    <circle cx="80" cy="350" r="48"/>
    <circle cx="80" cy="450" r="48"/>
    <circle cx="80" cy="550" r="48"/>
    <circle cx="80" cy="650" r="48"/>
  </g>
  <g stroke="#2a1626" stroke-width="1.3" stroke-linejoin="round" stroke-linecap="round">
    <g id="drum" transform="translate(0 0)">
      <path d="M34 2h92v96H34z" fill="#fff8ea"/>
      <path d="M34 14L49 86L65 14L80 86L95 14L111 86L126 14z" fill="#3f7fc4"/>
      <rect x="30" y="1" width="100" height="14" rx="4" fill="#cf3339"/>
      <rect x="30" y="85" width="100" height="14" rx="4" fill="#cf3339"/>
      <path d="M38 8h0M65 8h0M95 8h0M122 8h0M49 92h0M80 92h0M111 92h0" stroke="#f9d56e" stroke-width="6"/>
    </g>
    <g id="ball" transform="translate(0 100)">
      <circle cx="80" cy="50" r="49" fill="#cf3339"/>
      <path d="M35 30Q80 18 125 30Q133 50 125 70Q80 82 35 70Q27 50 35 30z" fill="#fff8ea"/>
      <use href="#star" transform="translate(80 51) scale(3.6)" fill="#3f7fc4" stroke-width=".4"/>
      <use href="#star" x="46" y="50" fill="#f0a626" stroke="none"/>
      <use href="#star" x="114" y="50" fill="#f0a626" stroke="none"/>
    </g>
    <g id="books" transform="translate(0 200)">
      <rect x="44" y="1" width="76" height="22" rx="3" fill="#17877f"/>
      <rect x="32" y="23" width="84" height="26" rx="3" fill="#f0a626"/>
      <rect x="44" y="49" width="86" height="22" rx="3" fill="#8a4cc4"/>
      <rect x="30" y="71" width="98" height="28" rx="3" fill="#cf3339"/>
      <path d="M116 28H42q-5 8 0 16h74zM30 77h88q5 8 0 16H30z" fill="#fff8ea"/>
      <path d="M54 4v16M110 4v16M66 12h32M54 52v16M120 52v16M68 60h38" stroke="#f9d56e" stroke-width="3"/>
    </g>
    <g id="teapot" transform="translate(0 300)">
      <path d="M112 34q32-8 26 20q-4 18-28 22v-8q18-4 20-16q2-16-16-9zM48 48Q36 46 34 26L20 24Q24 70 48 78z" fill="#3f7fc4"/>
      <path d="M58 88h44l5 11H53zM68 1h24l-6 10H74z" fill="#f4b63f"/>
      <path d="M58 22Q38 40 42 64Q46 86 62 90H98Q114 86 118 64Q122 40 102 22z" fill="#fff8ea"/>
      <path d="M56 23Q80-4 104 23z" fill="#3f7fc4"/>
      <circle cx="80" cy="56" r="13" fill="#f4b63f" stroke="#3f7fc4" stroke-width="12" pathLength="7" stroke-dasharray="0 1"/>
    </g>
    <g id="cake" transform="translate(0 400)">
      <path d="M54 1h52v28H54zM42 29h76v30H42zM30 59h100v32H30z" fill="#ee7f9c"/>
      <path d="M54 1h52v9q-6 10-13 0q-6 10-13 0q-6 10-13 0q-6 10-13 0zM42 29h76v9q-9 12-19 0q-9 12-19 0q-9 12-19 0q-9 12-19 0zM30 59h100v9q-10 14-20 0q-10 14-20 0q-10 14-20 0q-10 14-20 0q-10 14-20 0z" fill="#fff8ea"/>
      <path d="M48 24h0M112 24h0M36 54h0M124 54h0" stroke="#cf3339" stroke-width="9"/>
      <path d="M20 91h120l-8 8H28z" fill="#f4b63f"/>
    </g>
    <g id="seal" transform="translate(0 500)">
      <path d="M112 88q14-22 26-18l-6 14l10 14h-30z" fill="#5d7391"/>
      <path d="M80 3Q60 12 56 38Q40 74 60 98H120Q122 72 98 58Q86 48 90 28Q90 12 80 3z" fill="#8098b5"/>
      <path d="M62 74Q54 92 36 98H68Q78 90 78 78" fill="#5d7391"/>
      <path d="M54 38l36 4l6 12l-11-3l-6 8l-7-9l-9 6l-3-9l-11 2z" fill="#cf3339"/>
      <path d="M80 4h0M77 23h0" stroke-width="6"/>
      <path d="M72 12l-13-5M70 15l-14-1M86 12l12-5M88 15l13-1"/>
    </g>
    <g id="elephant" transform="translate(0 600)">
      <path d="M132 40q10 10 6 26" fill="none" stroke-width="2.4"/>
      <path d="M52 20Q60 2 90 3Q134 4 134 46L130 99H110V76H84V99H62L58 62z" fill="#a3adc2"/>
      <path d="M72 1h42v44q-21 14-42 0z" fill="#cf3339"/>
      <use href="#star" transform="translate(97 27) scale(2)" fill="#f9d56e" stroke="none"/>
      <path d="M62 20Q40 6 28 28Q22 42 24 62Q24 74 12 68L9 77Q34 90 38 60Q56 68 66 50z" fill="#a3adc2"/>
      <path d="M54 20Q80 10 78 42Q74 68 54 54" fill="#d9b8c6"/>
      <path d="M42 54Q36 68 24 62Q34 60 36 51zM65 99q4-9 8 0q4-9 8 0zM112 99q4-9 8 0q4-9 8 0z" fill="#fff8ea"/>
      <path d="M40 36h0" stroke-width="5"/>
    </g>
  </g>
</svg>

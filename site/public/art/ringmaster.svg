<svg xmlns="http://www.w3.org/2000/svg" viewBox="0 0 160 500" width="160" height="500">
  <defs>
    <path id="star" d="M0-6l1.7 3.8 4 .4-3 2.8.9 4L0 2.9-3.6 5l.9-4-3-2.8 4-.4z"/>
  </defs>
  <rect width="160" height="500" fill="#f8dd9a"/>
  <!-- A very wide dashed line makes the rays. -->
  <circle cx="80" cy="150" r="200" fill="none" stroke="#f2c462" stroke-width="399" pathLength="40" stroke-dasharray="1"/>
  <g fill="#cf3339">
    <use href="#star" x="13" y="22"/>
    <use href="#star" x="146" y="236"/>
    <use href="#star" x="14" y="272"/>
    <use href="#star" x="24" y="352"/>
    <use href="#star" x="138" y="338"/>
    <use href="#star" x="147" y="440"/>
    <use href="#star" x="12" y="452"/>
  </g>
  <g stroke="#2a1626" stroke-width="1.3" stroke-linejoin="round" stroke-linecap="round">
    <!-- Coat tails, trousers and boots -->
    <path d="M58 192Q30 250 36 330Q60 312 80 250Q100 312 124 330Q130 250 102 192z" fill="#9c1f2c"/>
    <path d="M59 198Q46 250 54 300L59 404H77L80 262L83 404H101L106 300Q114 250 101 198z" fill="#fff8ea"/>
    <path d="M63 210Q54 255 60 300L63 402M73 210Q68 255 71 300L72 402M97 210Q106 255 100 300L97 402M87 210Q92 255 89 300L88 402" fill="none" stroke="#27406e" stroke-width="4"/>
    <path d="M57 396H78L76 480L78 499H68V494Q56 501 38 499Q36 488 60 478zM103 396H82L84 480L82 499H92V494Q104 501 122 499Q124 488 100 478z" fill="#2f2233"/>
    <path d="M55 386H79V408H56zM105 386H81V408H104z" fill="#cf3339"/>
    <path d="M64 418l1 52M96 418l-1 52M45 493q5-5 12-6M115 493q-5-5-12-6" fill="none" stroke="#85748e" stroke-width="2.4"/>
    <!-- The hoop and the arms -->
    <circle cx="135" cy="70" r="20" fill="none" stroke-width="6"/>
    <circle cx="135" cy="70" r="20" fill="none" stroke="#fff8ea" stroke-width="3.6"/>
    <circle cx="135" cy="70" r="20" fill="none" stroke="#cf3339" stroke-width="3.6" stroke-linecap="butt" pathLength="20" stroke-dasharray="1"/>
    <path d="M104 112L126 138L128 108H143L143 156Q138 168 126 162L100 140zM56 112Q34 128 16 160Q30 186 52 198L59 184L36 160L60 138z" fill="#cf3339"/>
    <circle cx="135" cy="96" r="8" fill="#fff8ea"/>
    <path d="M126 103h19v10h-19z" fill="#f4b63f"/>
    <path d="M73 86h14v22H73z" fill="#e3a981"/>
    <!-- The coat -->
    <path d="M50 112L72 104H88L110 112Q108 160 100 192L106 218L80 204L54 218L60 192Q52 160 50 112z" fill="#cf3339"/>
    <path d="M69 101H91L80 134z" fill="#fff8ea"/>
    <path d="M69 102L58 112L80 140zM91 102L102 112L80 140zM80 107l-10-5v11zM80 107l10-5v11z" fill="#2f2233"/>
    <path d="M63 146q17 6 34 0M65 160q15 6 30 0M67 174q13 6 26 0M68 188q12 6 24 0" fill="none" stroke="#f9d56e" stroke-width="2.6"/>
    <path d="M63 146h0M97 146h0M65 160h0M95 160h0M67 174h0M93 174h0M68 188h0M92 188h0" stroke="#f9d56e" stroke-width="6.5"/>
    <path d="M39 118q6-14 24-11l-2 9zM121 118q-6-14-24-11l2 9z" fill="#f4b63f"/>
    <path d="M41 120v7M46 119v8M51 119v7M56 118v7M119 120v7M114 119v8M109 119v7M104 118v7" stroke="#f9d56e" stroke-width="2.4"/>
    <circle cx="56" cy="190" r="7.5" fill="#fff8ea"/>
    <path d="M58 48Q48 62 56 78H104Q112 62 102 48z" fill="#5b2f24"/>
    <!-- The face is the same in every outfit. -->
    <ellipse cx="80" cy="68" rx="20" ry="23" fill="#f2c19b"/>
    <g stroke="none">
      <circle cx="67.5" cy="75" r="4.5" fill="#ec8a7c"/>
      <circle cx="92.5" cy="75" r="4.5" fill="#ec8a7c"/>
      <ellipse cx="72" cy="66" rx="2.2" ry="3" fill="#2a1626"/>
      <ellipse cx="88" cy="66" rx="2.2" ry="3" fill="#2a1626"/>
    </g>
    <path d="M67 60q5-4 9-1M93 60q-5-4-9-1M80 68q-3 6 1 6" fill="none"/>
    <path d="M73 80q7 2 14 0q-2 7-7 7t-7-7z" fill="#c0303a" stroke-width=".8"/>
    <!-- The mustache and the hat -->
    <path d="M80 76Q74 72 69 76Q63 79 61 72Q59 83 70 82Q77 81 80 78Q83 81 90 82Q101 83 99 72Q97 79 91 76Q86 72 80 76z" fill="#5b2f24" stroke-width=".7"/>
    <g transform="rotate(-6 80 48)">
      <path d="M58 8Q80 3 102 8L98 48H62z" fill="#2f2233"/>
      <path d="M61 35H99L98 46H62z" fill="#cf3339"/>
      <path d="M46 43Q80 51 114 43Q112 55 80 54Q48 55 46 43z" fill="#2f2233"/>
      <path d="M66 13l1 17" stroke="#85748e" stroke-width="2.6"/>
      <use href="#star" x="89" y="41" fill="#f9d56e" stroke="none"/>
    </g>
  </g>
</svg>

<svg xmlns="http://www.w3.org/2000/svg" viewBox="0 0 160 500" width="160" height="500">
  <defs>
    <pattern id="diamonds" width="32" height="50" patternUnits="userSpaceOnUse">
      <rect width="32" height="50" fill="#fff8ea"/>
      <path d="M8 0l8 12.5L8 25L0 12.5zM24 25l8 12.5L24 50l-8-12.5z" fill="#17877f"/>
      <path d="M24 0l8 12.5L24 25l-8-12.5z" fill="#2f2233"/>
      <path d="M8 25l8 12.5L8 50L0 37.5z" fill="#f0a626"/>
    </pattern>
  </defs>
  <rect width="160" height="500" fill="#f6aeb0"/>
  <path d="M16 0v500M48 0v500M80 0v500M112 0v500M144 0v500" stroke="#fac6c2" stroke-width="16"/>
  <g stroke="#2a1626" stroke-width="1.3" stroke-linejoin="round" stroke-linecap="round">
    <!-- Legs, one of them bent, and slippers -->
    <path d="M58 250L60 350L64 478H76L79 350L81 250z" fill="url(#diamonds)"/>
    <path d="M81 256L112 346L85 476H97L135 352Q137 344 133 336L106 248z" fill="#17877f"/>
    <path d="M63 472H77L79 499H48Q30 496 34 478Q42 494 63 482z" fill="#17877f"/>
    <path d="M98 472H84L82 499H112Q130 496 126 478Q118 494 97 482z" fill="#f0a626"/>
    <path d="M61 462H79L83 476L74 471L70 479L66 471L57 476zM86 462H103L106 476L97 471L93 479L89 471L83 476z" fill="#cf3339"/>
    <circle cx="34" cy="476" r="4" fill="#f9d56e"/>
    <circle cx="126" cy="476" r="4" fill="#f9d56e"/>
    <path d="M123 333l7 12-7 12-7-12z" fill="#fff8ea"/>
    <path d="M61 198Q36 236 54 268Q70 274 81 260Q96 274 112 262Q124 232 99 198z" fill="#cf3339"/>
    <path d="M66 214Q52 240 62 266M75 214Q70 240 73 264M87 214Q92 240 92 264M95 214Q110 238 104 263" fill="none" stroke="#f9d56e" stroke-width="3"/>
    <path d="M61 196L44 226L62 218L68 234L80 219L92 234L98 218L116 226L99 196z" fill="#2f2233"/>
    <!-- Arms, and what they juggle -->
    <path d="M56 112L38 152L26 132L14 139L32 172Q40 178 47 170L62 142z" fill="#17877f"/>
    <path d="M104 112L122 152L134 132L146 139L128 172Q120 178 113 170L98 142z" fill="#f0a626"/>
    <circle cx="18" cy="130" r="8" fill="#fff8ea"/>
    <circle cx="142" cy="130" r="8" fill="#fff8ea"/>
    <circle cx="14" cy="84" r="8" fill="#cf3339"/>
    <circle cx="16" cy="28" r="8" fill="#f0a626"/>
    <circle cx="145" cy="18" r="8" fill="#17877f"/>
    <circle cx="147" cy="68" r="8" fill="#fff8ea"/>
    <circle cx="143" cy="113" r="8" fill="#cf3339"/>
    <path d="M52 112L72 104H88L108 112Q106 160 99 198H61Q54 160 52 112z" fill="url(#diamonds)"/>
    <path d="M59 188h42v10H59z" fill="#cf3339"/>
    <!-- The ruff -->
    <path d="M60 88q-14 0-12 10q-8 10 6 14q2 10 14 6q6 8 12 3q6 5 12-3q12 4 14-6q14-4 6-14q2-10-12-10z" fill="#fff8ea"/>
    <path d="M66 92L50 98M70 96L56 111M75 98L68 116M85 98L92 116M90 96L104 111M94 92L110 98" stroke="#d6b9a8"/>
    <!-- The face is the same in every outfit. -->
    <ellipse cx="80" cy="68" rx="20" ry="23" fill="#f2c19b"/>
    <g stroke="none">
      <circle cx="67.5" cy="75" r="4.5" fill="#ec8a7c"/>
      <circle cx="92.5" cy="75" r="4.5" fill="#ec8a7c"/>
      <path d="M72 55l6 11-6 12-6-12zM88 55l6 11-6 12-6-12z" fill="#7fd6c8"/>
      <ellipse cx="72" cy="66" rx="2.2" ry="3" fill="#2a1626"/>
      <ellipse cx="88" cy="66" rx="2.2" ry="3" fill="#2a1626"/>
    </g>
    <path d="M67 60q5-4 9-1M93 60q-5-4-9-1M80 68q-3 6 1 6" fill="none"/>
    <path d="M73 80q7 2 14 0q-2 7-7 7t-7-7z" fill="#c0303a" stroke-width=".8"/>
    <!-- The cap and bells -->
    <path d="M66 46Q66 22 80 11Q94 22 94 46z" fill="#cf3339"/>
    <path d="M60 54Q54 36 38 46Q40 20 62 26Q76 32 80 48z" fill="#17877f"/>
    <path d="M100 54Q106 36 122 46Q120 20 98 26Q84 32 80 48z" fill="#f0a626"/>
    <path d="M58 50Q80 38 102 50L101 57Q80 46 59 57z" fill="#2f2233"/>
    <circle cx="38" cy="50" r="4.5" fill="#f9d56e"/>
    <circle cx="122" cy="50" r="4.5" fill="#f9d56e"/>
    <circle cx="80" cy="9" r="4.5" fill="#f9d56e"/>
  </g>
</svg>

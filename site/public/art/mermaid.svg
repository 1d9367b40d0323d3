<svg xmlns="http://www.w3.org/2000/svg" viewBox="0 0 160 500" width="160" height="500">
  <defs>
    <path id="star" d="M0-6l1.7 3.8 4 .4-3 2.8.9 4L0 2.9-3.6 5l.9-4-3-2.8 4-.4z"/>
    <pattern id="scales" width="14" height="20" patternUnits="userSpaceOnUse">
      <rect width="14" height="20" fill="#5fdcb4"/>
      <path d="M0 0a7 9 0 0 0 14 0M-7 10a7 9 0 0 0 14 0a7 9 0 0 0 14 0" fill="none" stroke="#1b9c8c" stroke-width="1.5"/>
    </pattern>
    <pattern id="waves" width="40" height="25" patternUnits="userSpaceOnUse">
      <path d="M0 12q10-10 20 0t20 0" fill="none" stroke="#1b8499" stroke-width="4"/>
    </pattern>
  </defs>
  <rect width="160" height="500" fill="#12708a"/>
  <rect width="160" height="500" fill="url(#waves)"/>
  <path d="M10 500q12-24 2-48t2-48t0-44M150 500q-12-20-2-40t-2-44" fill="none" stroke="#49b070" stroke-width="6" stroke-linecap="round"/>
  <g fill="#ffffff22" stroke="#c9f4f4" stroke-width="1.2">
    <circle cx="14" cy="52" r="5"/>
    <circle cx="12" cy="20" r="3"/>
    <circle cx="38" cy="14" r="6"/>
    <circle cx="12" cy="228" r="4"/>
    <circle cx="36" cy="262" r="6"/>
    <circle cx="28" cy="322" r="4"/>
    <circle cx="122" cy="384" r="6"/>
    <circle cx="136" cy="358" r="3"/>
  </g>
  <g stroke="#2a1626" stroke-width="1.3" stroke-linejoin="round" stroke-linecap="round">
    <!-- The trident and the hair -->
    <path d="M143 330V26M132 34v16q0 10 11 10t11-10V34" fill="none" stroke="#f9d56e" stroke-width="3.6"/>
    <path d="M143 16l5 12h-10zM132 25l4 10h-8zM154 25l4 10h-8z" fill="#f9d56e" stroke="none"/>
    <path d="M80 36Q48 36 48 68Q34 86 44 104Q28 128 44 148Q40 168 58 172H102Q120 168 116 148Q130 126 116 104Q126 86 112 68Q112 36 80 36z" fill="#f0643c"/>
    <path d="M54 72q-10 16-2 30M106 72q10 16 2 30" fill="none" stroke="#ffa066" stroke-width="2.4"/>
    <!-- Arms and body -->
    <path d="M103 113L124 150L138 132L147 140L130 166Q123 172 116 165L98 138zM57 113L36 146L23 122L13 127L28 161Q35 168 43 162L62 138z" fill="#f2c19b"/>
    <circle cx="143" cy="134" r="7" fill="#f2c19b"/>
    <circle cx="17" cy="120" r="7" fill="#f2c19b"/>
    <path d="M73 86H87V103L105 113Q104 150 96 180L101 210H59L64 180Q56 150 55 113L73 103z" fill="#f2c19b"/>
    <path d="M57 134Q66 120 80 135Q94 120 103 134Q101 160 96 180L100 204H60L64 180Q59 160 57 134z" fill="#c59bea"/>
    <path d="M72 160L61 136M73 160L68 131M75 160V134M88 160L99 136M87 160L92 131M85 160V134" stroke="#8a4cc4"/>
    <path d="M68 108q12 20 24 0" fill="none" stroke="#fff8ea" stroke-width="4.4" stroke-dasharray="0 5"/>
    <!-- The tail -->
    <path d="M80 436Q40 440 28 498Q62 502 80 474Q98 502 132 498Q120 440 80 436z" fill="#c59bea"/>
    <path d="M76 450Q52 464 42 492M78 456Q66 474 58 488M84 450Q108 464 118 492M82 456Q94 474 102 488" fill="none" stroke="#8a4cc4"/>
    <path d="M60 202Q42 240 58 290Q70 326 56 364Q48 410 72 448H88Q78 410 94 378Q122 330 116 270Q114 230 100 202z" fill="url(#scales)"/>
    <path d="M58 204q22 18 44 0" fill="none" stroke="#fff8ea" stroke-width="6.5" stroke-dasharray="0 6.9"/>
    <path d="M14 344q12-12 24 0l8-7v14l-8-7q-12 12-24 0z" fill="#f9b24a"/>
    <path d="M21 343h0" stroke-width="2.6"/>
    <!-- The face is the same in every outfit. -->
    <ellipse cx="80" cy="68" rx="20" ry="23" fill="#f2c19b"/>
    <g stroke="none">
      <circle cx="67.5" cy="75" r="4.5" fill="#ec8a7c"/>
      <circle cx="92.5" cy="75" r="4.5" fill="#ec8a7c"/>
      <ellipse cx="72" cy="66" rx="2.2" ry="3" fill="#2a1626"/>
      <ellipse cx="88" cy="66" rx="2.2" ry="3" fill="#2a1626"/>
    </g>
    <path d="M67 60q5-4 9-1M93 60q-5-4-9-1M80 68q-3 6 1 6" fill="none"/>
    <path d="M73 80q7 2 14 0q-2 7-7 7t-7-7z" fill="#c0303a" stroke-width=".8"/>
    <!-- The fringe and the crown -->
    <path d="M58 68Q54 40 80 40Q106 40 102 68Q98 54 84 50Q66 52 58 68z" fill="#f0643c"/>
    <path d="M62 42L56 20L70 30L80 12L90 30L104 20L98 42Q80 36 62 42z" fill="#f9d56e"/>
    <path d="M56 18h0M80 10h0M104 18h0" stroke="#fff8ea" stroke-width="7"/>
    <use href="#star" transform="translate(55 54) rotate(-15) scale(1.5)" fill="#ffd9d0" stroke-width=".8"/>
  </g>
</svg>

<svg xmlns="http://www.w3.org/2000/svg" viewBox="0 0 160 500" width="160" height="500">
  <defs>
    <path id="star" d="M0-6l1.7 3.8 4 .4-3 2.8.9 4L0 2.9-3.6 5l.9-4-3-2.8 4-.4z"/>
  </defs>
  <rect width="160" height="500" fill="#22306e"/>
  <circle cx="80" cy="72" r="62" fill="#2e4090"/>
  <circle cx="80" cy="72" r="46" fill="#4459b0"/>
  <g fill="#ffe9a8">
    <use href="#star" x="14" y="18"/>
    <use href="#star" x="146" y="28"/>
    <use href="#star" x="146" y="92"/>
    <use href="#star" x="148" y="226"/>
    <use href="#star" x="11" y="262"/>
    <use href="#star" x="149" y="312"/>
    <use href="#star" x="12" y="348"/>
  </g>
  <path d="M40 10h0M122 12h0M8 104h0M152 180h0M8 196h0M124 222h0M38 232h0M152 270h0M22 312h0M138 362h0M7 410h0M153 420h0" stroke="#c5d0ff" stroke-width="2.4" stroke-linecap="round"/>
  <g stroke="#2a1626" stroke-width="1.3" stroke-linejoin="round" stroke-linecap="round">
    <!-- Hair, slippers and the gown -->
    <path d="M60 48Q42 70 48 96Q38 116 52 126H108Q122 116 112 96Q118 70 100 48z" fill="#e8ebfa"/>
    <path d="M77 474V499H52Q38 497 40 484Q48 493 62 474zM83 474V499H108Q122 497 120 484Q112 493 98 474z" fill="#f4b63f"/>
    <path d="M62 196Q40 250 36 330Q32 420 10 470Q80 494 150 470Q128 420 124 330Q120 250 98 196z" fill="#8a4cc4"/>
    <path d="M80 204Q62 330 48 479Q80 483 112 479Q98 330 80 204z" fill="#e8ebfa"/>
    <path d="M68 300q12 10 24 0M64 336q16 12 32 0M60 372q20 14 40 0M56 408q24 16 48 0M52 444q28 18 56 0" fill="none" stroke="#a9b4ea" stroke-width="4"/>
    <path d="M80 204Q62 330 48 477Q28 474 14 468M80 204Q98 330 112 477Q132 474 146 468" fill="none" stroke="#f4b63f" stroke-width="4"/>
    <g fill="#ffe9a8" stroke="none">
      <use href="#star" x="62" y="240"/>
      <use href="#star" x="99" y="250"/>
      <use href="#star" x="54" y="284"/>
      <use href="#star" x="107" y="286"/>
      <use href="#star" x="46" y="378"/>
      <use href="#star" x="112" y="328"/>
      <use href="#star" x="42" y="424"/>
      <use href="#star" x="119" y="420"/>
      <use href="#star" x="30" y="454"/>
      <use href="#star" x="130" y="454"/>
      <path d="M53 320a10 10 0 1 0 5 17a9 9 0 0 1-5-17zM110 362a10 10 0 1 1-5 17a9 9 0 0 0 5-17z"/>
    </g>
    <!-- The wand, the sleeves and the crystal ball -->
    <path d="M26 128L20 62" stroke="#f4b63f" stroke-width="3"/>
    <path d="M20 36a14 14 0 1 0 12 22a12.5 12.5 0 0 1-12-22z" fill="#ffe9a8"/>
    <circle cx="25" cy="122" r="7" fill="#f2c19b"/>
    <path d="M56 112L40 140L34 126L16 130Q12 170 24 197Q50 176 62 142zM104 112L120 146L142 146Q148 176 136 198Q110 178 98 142z" fill="#a868dc"/>
    <path d="M33 127L17 131M122 147H141" stroke="#f4b63f" stroke-width="4"/>
    <circle cx="134" cy="125" r="20" fill="#8ee6f0" stroke="none" opacity=".25"/>
    <circle cx="134" cy="125" r="13" fill="#a9f0f5"/>
    <path d="M126 124q1-6 7-7" fill="none" stroke="#fff" stroke-width="2.4"/>
    <path d="M122 135q12 6 24 0q-2 10-12 10t-12-10z" fill="#f2c19b"/>
    <path d="M73 86h14v22H73z" fill="#e3a981"/>
    <path d="M53 112L72 104Q80 114 88 104L107 112Q106 160 97 198H63Q54 160 53 112z" fill="#8a4cc4"/>
    <path d="M62 108L72 104Q80 114 88 104L98 108L92 126L80 140L68 126z" fill="#f4b63f"/>
    <path d="M68 148L91 160L70 172L89 184M92 148L69 160L90 172L71 184" fill="none" stroke="#ffe9a8" stroke-width="1.8"/>
    <path d="M61 189H99L98 202L80 212L62 202z" fill="#f4b63f"/>
    <!-- The face is the same in every outfit. -->
    <ellipse cx="80" cy="68" rx="20" ry="23" fill="#f2c19b"/>
    <g stroke="none">
      <circle cx="67.5" cy="75" r="4.5" fill="#ec8a7c"/>
      <circle cx="92.5" cy="75" r="4.5" fill="#ec8a7c"/>
      <ellipse cx="72" cy="66" rx="2.2" ry="3" fill="#2a1626"/>
      <ellipse cx="88" cy="66" rx="2.2" ry="3" fill="#2a1626"/>
    </g>
    <path d="M67 60q5-4 9-1M93 60q-5-4-9-1M80 68q-3 6 1 6" fill="none"/>
    <path d="M73 80q7 2 14 0q-2 7-7 7t-7-7z" fill="#c0303a" stroke-width=".8"/>
    <!-- The hat -->
    <path d="M60 46Q70 20 84 6Q100 0 114 16Q100 12 94 18Q94 34 100 46z" fill="#8a4cc4"/>
    <path d="M64 37Q80 41 97 37L100 47H60z" fill="#f4b63f"/>
    <path d="M40 52Q56 42 80 45Q104 42 120 52Q100 57 80 53Q60 57 40 52z" fill="#a868dc"/>
    <use href="#star" x="82" y="26" fill="#ffe9a8" stroke="none"/>
    <use href="#star" x="115" y="21" fill="#ffe9a8" stroke="none"/>
  </g>
</svg>

<svg xmlns="http://www.w3.org/2000/svg" viewBox="0 0 160 700" width="160" height="700">
  <defs>
    <path id="star" d="M0-6l1.7 3.8 4 .4-3 2.8.9 4L0 2.9-3.6 5l.9-4-3-2.8 4-.4z"/>
  </defs>
  <g fill="#fff" opacity=".22">
    <circle cx="80" cy="50" r="48"/>
    <circle cx="80" cy="150" r="48"/>
    <circle cx="80" cy="250" r="48"/>
    <circle cx="80" cy="350" r="48"/>
    <circle cx="80" cy="450" r="48"/>
    <circle cx="80" cy="550" r="48"/>
    <circle cx="80" cy="650" r="48"/>
  </g>
  <g stroke="#2a1626" stroke-width="1.3" stroke-linejoin="round" stroke-linecap="round">
    <g id="trunk" transform="translate(0 0)">
      <rect x="28" y="1" width="104" height="98" rx="7" fill="#1f9c94"/>
      <path d="M28 28h104v8H28zM42 1h10v98H42zM108 1h10v98h-10z" fill="#f4b63f"/>
      <path d="M69 22h22v18q-11 14-22 0z" fill="#ffe9a8"/>
      <use href="#star" transform="translate(66 74) scale(1.5)" fill="#fff8ea" stroke="none"/>
      <use href="#star" x="95" y="64" fill="#fff8ea" stroke="none"/>
    </g>
    <g id="moon" transform="translate(0 100)">
      <circle cx="80" cy="50" r="49" fill="#ffe9a8"/>
      <path d="M62 18h0M108 26h0M100 84h0M44 36h0" stroke="#efcd78" stroke-width="11"/>
      <path d="M54 60h0M106 60h0" stroke="#f6aeb0" stroke-width="15"/>
      <path d="M56 44q8 8 16 0M88 44q8 8 16 0M80 48q-5 11 2 11M69 70q11 10 22 0" fill="none" stroke-width="2"/>
    </g>
    <g id="dice" transform="translate(0 200)">
      <rect x="56" y="1" width="49" height="49" rx="8" fill="#cf3339"/>
      <rect x="29" y="50" width="49" height="49" rx="8" fill="#fff8ea"/>
      <rect x="83" y="50" width="49" height="49" rx="8" fill="#fff8ea"/>
      <path d="M69 14h0M92 14h0M69 37h0M92 37h0" stroke="#fff8ea" stroke-width="9"/>
      <path d="M41 62h0M53 74h0M65 86h0M95 62h0M119 62h0M107 74h0M95 86h0M119 86h0" stroke-width="9"/>
    </g>
    <g id="fishbowl" transform="translate(0 300)">
      <path d="M52 1h56l-4 11Q128 28 126 56Q124 86 102 99H58Q36 86 34 56Q32 28 56 12z" fill="#dff6f8"/>
      <path d="M42 34q10-7 19 0t19 0t19 0t19 0Q130 74 101 95H59Q30 74 42 34z" fill="#72cbe0" stroke="none"/>
      <path d="M54 64q18-22 38-3l14-11v28l-14-11q-20 19-38-3z" fill="#f58a30"/>
      <path d="M65 61h0" stroke-width="4"/>
      <path d="M52 52h0M57 44h0" stroke="#fff" stroke-width="4"/>
    </g>
    <g id="toadstool" transform="translate(0 400)">
      <path d="M64 48Q64 78 54 99H106Q96 78 96 48z" fill="#fff8ea"/>
      <path d="M22 52Q30 1 80 1T138 52Q80 68 22 52z" fill="#cf3339"/>
      <path d="M44 40h0M64 18h0M98 20h0M116 42h0M68 45h0M93 45h0" stroke="#fff8ea" stroke-width="12"/>
      <path d="M48 98l-6-14M54 98V82M108 98l2-16M114 98l7-12" stroke="#49b070" stroke-width="3"/>
    </g>
    <g id="owl" transform="translate(0 500)">
      <path d="M46 1Q80 8 114 1Q122 30 120 60Q116 96 80 96T40 60Q38 30 46 1z" fill="#b9793f"/>
      <ellipse cx="80" cy="72" rx="23" ry="23" fill="#ffe9a8"/>
      <circle cx="64" cy="31" r="16" fill="#fff8ea"/>
      <circle cx="96" cy="31" r="16" fill="#fff8ea"/>
      <path d="M66 25h0M94 25h0" stroke-width="12"/>
      <path d="M74 40h12l-6 14zM60 99l7-9l7 9zM86 99l7-9l7 9z" fill="#f0a626"/>
      <path d="M66 66q4 6 9 0q5 6 10 0q5 6 9 0M70 78q5 6 10 0q5 6 10 0" fill="none"/>
    </g>
    <g id="tortoise" transform="translate(0 600)">
      <path d="M38 66h22v33H34zM92 66h22l4 33H92zM30 62L12 74l22-2zM118 54q6-4 6-16q4-14 18-10q14 6 8 18q-4 6-12 6q0 16-16 20z" fill="#a5cf6c"/>
      <path d="M26 68Q26 1 78 1T126 68z" fill="#2f9160"/>
      <path d="M64 22h28l10 20l-10 20H64L54 42zM64 22L56 6M92 22l8-16M102 42h21M54 42H30" fill="#5cb878"/>
      <rect x="22" y="62" width="108" height="12" rx="6" fill="#f4b63f"/>
      <path d="M141 37h0" stroke-width="4.5"/>
    </g>
  </g>
</svg>

.opener { display: block; margin: .2rem auto 0; font: italic 1rem var(--font-heading); }
h2 { color: var(--velvet); font-size: 1.6rem; outline: none; }
p { color: var(--ink); }
.keys { font-size: .85rem; }

<svg xmlns="http://www.w3.org/2000/svg" viewBox="0 0 560 70" fill="#120c0a">
  <!-- A row of the audience, seen from behind. It repeats along the foot of the stage. -->
  <g id="sitter">
    <ellipse cx="40" cy="36" rx="13" ry="15"/>
    <path d="M2 70q2-20 38-22q36 2 38 22z"/>
  </g>
  <use href="#sitter" x="80" y="3"/>
  <use href="#sitter" x="160"/>
  <use href="#sitter" x="238" y="10"/>
  <use href="#sitter" x="320" y="1"/>
  <use href="#sitter" x="398" y="4"/>
  <use href="#sitter" x="480"/>
  <path d="M19 29q7-1 8-3q0-16 13-16t13 16q1 2 8 3q-21 6-42 0z"/>
  <circle cx="120" cy="22" r="7"/>
  <path d="M180 28l8-3l-2-23h28l-2 23l8 3q-20 5-40 0z"/>
  <path d="M262 39q4-13 20-10q10 2 9 8l8 3z"/>
  <path d="M330 30l18-5q0-11 12-11q4-12 20-12q-8 5-11 14q3 3 3 9l18 5q-30 6-60 0z"/>
  <path d="M498 27l9-1v-9h26v9l9 1v3h-44z"/>
</svg>

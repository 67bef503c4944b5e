<svg xmlns="http://www.w3.org/2000/svg" viewBox="0 0 200 142" preserveAspectRatio="none">
  <path d="M0 0h200v142H0z" fill="#ffe9b8"/>
  <path d="M146 63L249 71 249 79zM156 76L244 101 242 107zM146 83L235 123 228 137zM134 93L210 160 199 171zM120 94L177 186 164 194zM115 102L156 197 142 202zM103 114L112 207 106 208zM89 100L66 204 60 203zM80 100L42 196 32 192zM64 98L1 171 -2 168zM60 90L-13 156 -20 148zM54 76L-38 116 -40 111zM44 70L-46 93 -48 84zM41 51L-50 47 -48 35zM51 41L-43 12 -40 4zM60 30L-27 -22 -18 -35zM59 18L-13 -41 -3 -51zM76 16L23 -71 29 -74zM88 12L57 -86 69 -89zM96 17L82 -91 88 -92zM110 16L128 -89 143 -86zM121 11L157 -81 165 -77zM127 26L192 -60 200 -54zM136 34L221 -31 228 -20zM142 39L235 -8 237 -3zM157 44L244 15 247 30z" fill="#ffb25e"/>
  <circle cx="100" cy="58" r="46" fill="#f2452f"/>
  <path d="M0 132Q60 112 88 58h24q28 54 88 74v10H0z" fill="#17205c"/>
  <path d="M88 58h24q7 14 17 26l-13-5-6 12-10-11-10 11-6-12-13 5q10-12 17-26z" fill="#fff"/>
  <path d="M10 104h40M24 112h42M138 100h44M152 108h38" stroke="#fff" stroke-width="5" stroke-linecap="round"/>
</svg>

<svg xmlns="http://www.w3.org/2000/svg" viewBox="0 0 100 142" preserveAspectRatio="none">
  <pattern id="tone" width="2" height="2" patternUnits="userSpaceOnUse" patternTransform="rotate(45)"><circle cx="1" cy="1" r=".5"/></pattern>
  <path d="M8 9h36v36H8z" fill="url(#tone)"/>
  <svg x="8" y="50" width="84" height="83"><path d="M71 49L192 50 192 53zM71 53L190 72 190 75zM78 63L181 105 179 108zM73 65L175 118 174 120zM66 66L163 137 161 139zM67 78L140 162 137 164zM58 74L122 175 120 176zM57 83L104 185 100 186zM49 76L78 194 75 194zM45 83L57 197 55 197zM41 77L38 198 33 198zM34 83L8 194 5 193zM28 81L-14 187 -19 185zM24 78L-35 177 -38 175zM20 74L-52 165 -54 164zM13 75L-67 152 -68 150zM12 69L-79 137 -80 135zM10 62L-94 110 -95 108zM12 55L-104 82 -105 79zM5 53L-106 70 -107 67zM4 47L-108 44 -108 42zM2 40L-105 18 -105 16zM12 38L-101 3 -100 -1zM15 32L-88 -27 -87 -29zM14 27L-78 -42 -77 -43zM15 18L-59 -63 -55 -66zM20 13L-38 -79 -37 -80zM24 11L-24 -87 -21 -88zM31 8L-1 -96 3 -97zM39 16L29 -101 31 -102zM43 18L47 -102 50 -102zM50 16L78 -98 79 -97zM52 19L87 -95 91 -94zM58 20L114 -84 115 -83zM64 23L140 -65 142 -64zM62 28L148 -58 149 -57zM67 32L168 -33 169 -32zM71 35L178 -16 180 -12zM76 37L185 1 186 5zM84 43L191 29 191 32z"/></svg>
  <path d="M48 9h44v36H48zM8 9h36v36H8zM8 50h84v83H8z" fill="none" stroke="#000" stroke-width="1.1"/>
  <g transform="translate(78 26)" stroke="#000" stroke-width=".6"><ellipse rx="8" ry="12" fill="#fff"/><path d="M3-6v9M0-6v13M-3-6v6" stroke-width="1.2" stroke-dasharray="1.6 .7"/></g>
  <g transform="translate(24 27)" stroke="#000" stroke-width=".6"><ellipse rx="8" ry="12" fill="#fff"/><path d="M3-6v9M0-6v13M-3-6v6" stroke-width="1.2" stroke-dasharray="1.6 .7"/></g>
  <g transform="translate(50 133) scale(0.85)"><path d="M-26 0q1-14 20-17v-4q-7-4-8-12l-9-1 7-6-8-8 11 0-2-12 10 7 6-12 4 12 12-6-4 12 11 2-9 6 6 7-9 0q-1 7-7 11v4q19 3 20 17z"/><path d="M-10-35l8 3-6 2zM10-35l-8 3 6 2z" fill="#fff"/></g>
</svg>

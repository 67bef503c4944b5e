<svg xmlns="http://www.w3.org/2000/svg" viewBox="0 0 100 142" preserveAspectRatio="none">
  <path d="M0 0h100v142H0z" fill="#ffe04a"/>
  <path d="M81 85L200 85 200 92zM78 92L197 113 192 132zM78 100L182 156 178 162zM73 102L171 172 166 180zM74 112L150 196 144 201zM69 117L130 211 118 218zM56 115L88 229 69 233zM51 120L62 234 45 234zM45 111L30 233 21 231zM34 118L-3 225 -21 216zM31 113L-23 215 -38 206zM23 109L-54 192 -64 182zM20 102L-76 166 -81 158zM13 95L-92 132 -94 125zM12 87L-99 105 -100 89zM12 84L-100 87 -100 79zM17 73L-93 39 -91 32zM19 69L-89 27 -82 14zM21 59L-66 -12 -59 -19zM25 56L-53 -25 -48 -30zM39 59L-18 -49 -2 -57zM42 47L11 -61 25 -64zM50 55L43 -66 59 -66zM55 47L63 -65 81 -63zM62 53L102 -57 108 -54zM67 55L120 -49 131 -42zM75 61L159 -19 165 -13zM80 64L171 -4 179 7zM84 69L183 15 191 32zM82 77L196 49 198 60z" fill="#f0532d"/>
  <g transform="translate(50 142) scale(1.35)"><path d="M-26 0q1-14 20-17v-4q-7-4-8-12l-9-1 7-6-8-8 11 0-2-12 10 7 6-12 4 12 12-6-4 12 11 2-9 6 6 7-9 0q-1 7-7 11v4q19 3 20 17z"/><path d="M-10-35l8 3-6 2zM10-35l-8 3 6 2z" fill="#fff"/></g>
  <path d="M0 16L100 6v28L0 44z" fill="#171449"/>
  <path d="M12 29l77-8" stroke="#fff" stroke-width="13" stroke-dasharray="12 4"/>
</svg>

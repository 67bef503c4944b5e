<svg xmlns="http://www.w3.org/2000/svg" viewBox="0 0 100 142" preserveAspectRatio="none">
  <pattern id="tone" width="2" height="2" patternUnits="userSpaceOnUse" patternTransform="rotate(45)"><circle cx="1" cy="1" r=".5"/></pattern>
  <path d="M8 9h84v38H8z" fill="url(#tone)"/>
  <path d="M8 47V34h7v-8h8v12h6V21h9v15h7v-6h8v11h9v-4h8v10z"/>
  <path d="M8 9h84v38H8zM50 52h42v38H44zM8 52h38l-6 38H8zM8 95h84v38H8z" fill="none" stroke="#000" stroke-width="1.1"/>
  <g transform="translate(80 26)" stroke="#000" stroke-width=".6"><ellipse rx="8" ry="12" fill="#fff"/><path d="M3-6v9M0-6v13M-3-6v6" stroke-width="1.2" stroke-dasharray="1.6 .7"/></g>
  <g transform="translate(68 90) scale(0.5)"><path d="M-26 0q1-14 20-17v-4q-7-4-8-12l-9-1 7-6-8-8 11 0-2-12 10 7 6-12 4 12 12-6-4 12 11 2-9 6 6 7-9 0q-1 7-7 11v4q19 3 20 17z"/><path d="M-10-35l8 3-6 2zM10-35l-8 3 6 2z" fill="#fff"/></g>
  <g transform="translate(24 70)" stroke="#000" stroke-width=".6"><ellipse rx="8" ry="12" fill="#fff"/><path d="M3-6v9M0-6v13M-3-6v6" stroke-width="1.2" stroke-dasharray="1.6 .7"/></g>
  <g transform="translate(30 133) scale(0.5)"><path d="M-26 0q1-14 20-17v-4q-7-4-8-12l-9-1 7-6-8-8 11 0-2-12 10 7 6-12 4 12 12-6-4 12 11 2-9 6 6 7-9 0q-1 7-7 11v4q19 3 20 17z"/><path d="M-10-35l8 3-6 2zM10-35l-8 3 6 2z" fill="#fff"/></g>
  <g transform="translate(76 113)" stroke="#000" stroke-width=".6"><ellipse rx="8" ry="12" fill="#fff"/><path d="M3-6v9M0-6v13M-3-6v6" stroke-width="1.2" stroke-dasharray="1.6 .7"/></g>
</svg>

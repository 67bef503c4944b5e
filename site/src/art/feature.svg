<svg xmlns="http://www.w3.org/2000/svg" viewBox="0 0 100 142" preserveAspectRatio="none">
  <path d="M8 9h84v22H8z" fill="#e8468c"/>
  <path d="M8 37h40v44H8z" fill="#3cc2a5"/>
  <path d="M56 88h36v45H56z" fill="#ffc53d"/>
  <path d="M18 20h64" stroke="#fff" stroke-width="9" stroke-dasharray="8 3"/>
  <path d="M89 37v44M81 37v44M73 37v36M65 37v44M57 37v24M47 88v45M38 88v45M29 88v30M20 88v45M11 88v20" stroke="#555" stroke-width="3" stroke-dasharray="3 1"/>
</svg>

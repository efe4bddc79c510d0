<svg xmlns="http://www.w3.org/2000/svg" viewBox="0 0 32 32">
  <rect width="32" height="32" rx="7" fill="#1f4a7c"/>
  <path d="M18 4v15H7z" fill="#fbf1dc"/>
  <path d="M4 21h24l-5 7H7z" fill="#e0582f"/>
</svg>

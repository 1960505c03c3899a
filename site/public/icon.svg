<svg xmlns="http://www.w3.org/2000/svg" viewBox="0 0 32 32">
  <path d="M16 4c6 0 5 6 9 9s3 13-5 14S4 26 4 17 10 4 16 4z" fill="#f4f1e8" stroke="#3d348b" stroke-width="3"/>
  <circle cx="15" cy="17" r="4" fill="#ffb52e"/>
</svg>

<svg xmlns="http://www.w3.org/2000/svg" viewBox="0 0 40 40">
  <rect x="2.5" y="2.5" width="35" height="35" fill="#27436b" stroke="#27436b" stroke-width="3.4" stroke-linecap="round" stroke-dasharray="0 5"/>
  <path d="M5 5h30v30H5z" fill="#fffaf0"/>
  <path d="M7 7h16v7.4H7zM7 16.3h8v7.4H7z" fill="#dd7054"/>
  <path d="M25 7h8v7.4h-8zM17 16.3h16v7.4H17z" fill="#e9b44c"/>
  <path d="M7 25.6h16V33H7zM25 25.6h8V33h-8z" fill="#74a9c4"/>
</svg>

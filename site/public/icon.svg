<svg xmlns="http://www.w3.org/2000/svg" viewBox="0 0 32 32">
  <rect width="32" height="32" rx="7" fill="#0d1015"/>
  <path d="M5 9h6v14H5zM21 9h6v14h-6z" fill="#4ecb9b"/>
  <path d="M13 9h6v14h-6z" fill="#ffb440"/>
</svg>

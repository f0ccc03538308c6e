<svg xmlns="http://www.w3.org/2000/svg" viewBox="0 0 32 32">
  <rect width="32" height="32" rx="7" fill="#0c2f45"/>
  <ellipse cx="14" cy="22" rx="11" ry="4.5" fill="none" stroke="#ffcf5c" stroke-width="1.6"/>
  <ellipse cx="14" cy="22" rx="4.5" ry="1.7" fill="none" stroke="#ffcf5c" stroke-width="1.6"/>
  <ellipse cx="20" cy="10" rx="7" ry="3" fill="#e6dcef" transform="rotate(-20 20 10)"/>
</svg>

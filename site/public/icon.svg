<svg xmlns="http://www.w3.org/2000/svg" viewBox="0 0 32 32">
  <rect width="32" height="32" rx="7" fill="#1d2b33"/>
  <rect x="3.5" y="3.5" width="25" height="25" rx="4.5" fill="none" stroke="#5fd0ad" stroke-width="2"/>
  <rect x="8.5" y="8.5" width="15" height="15" rx="2.5" fill="none" stroke="#f2b84b" stroke-width="2" stroke-dasharray="3.2 2.4"/>
  <rect x="13" y="13" width="6" height="6" rx="1.2" fill="#ff7a66"/>
</svg>

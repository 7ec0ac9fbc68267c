<svg xmlns="http://www.w3.org/2000/svg" viewBox="0 0 32 32">
  <rect x="3" y="1" width="26" height="30" rx="11" fill="#f7d06b"/>
  <path d="M14 1h5c-2 10 3 19 0 30h-3c1-11-5-19-2-30z" fill="#4a2270"/>
  <g fill="#4a2270"><circle cx="8" cy="12" r="1.8"/><circle cx="10" cy="22" r="1.3"/><circle cx="24" cy="10" r="1.3"/><circle cx="24" cy="19" r="2"/></g>
</svg>

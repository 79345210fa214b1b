<svg xmlns="http://www.w3.org/2000/svg" viewBox="0 0 24 24">
  <path fill="#dd4a32" d="M12 7C6 4 2 9 2.5 14S8 22 12 22s9-3 9.5-8S18 4 12 7Z"/>
  <path fill="none" stroke="#3f7a33" stroke-width="2" stroke-linecap="round" d="M12 8V3m0 5L7 7m5 1 5-1m-5 1-3 3m3-3 3 3"/>
</svg>

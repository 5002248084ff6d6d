<svg xmlns="http://www.w3.org/2000/svg" viewBox="0 0 32 32">
  <circle cx="16" cy="16" r="13.5" fill="#f0dfc0" stroke="#5d361b" stroke-width="4"/>
  <circle cx="18" cy="17" r="6" fill="none" stroke="#bf8e55" stroke-width="2.5"/>
</svg>

<svg xmlns="http://www.w3.org/2000/svg" viewBox="0 0 32 32">
  <rect width="32" height="32" rx="6" fill="#f6eddc"/>
  <path d="M0 7Q8 1 16 6T32 6V13Q24 18 16 13T0 14ZM0 19Q8 14 16 19T32 19V26Q24 31 16 26T0 26Z" fill="#17120f"/>
</svg>

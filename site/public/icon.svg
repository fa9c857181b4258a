<svg xmlns="http://www.w3.org/2000/svg" viewBox="-62 -100 120 120" fill="#6fb1f2">
  <path d="M26-50q32-8 28 18q-2 16-26 18v-9q16 0 17-11q1-11-16-7Z"/>
  <path d="M-28-12q-20-4-22-24q-1-9-8-16h11q6 4 8 13q2 4 10 2Z"/>
  <circle cy="-75" r="6"/>
  <path d="M-20-60q20-24 40 0ZM-20 0C-44-14-40-48-20-57H20C40-48 44-14 20 0Z"/>
</svg>

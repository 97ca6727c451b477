<svg xmlns="http://www.w3.org/2000/svg" viewBox="-20 -20 40 40">
  <path d="M2-18C8-10 17-6 16 4 15 14 5 16 0 14-5 16-15 14-16 4-17-7-4-10 2-18Z" fill="#ff9d8f"/>
  <path d="M0 14Q-10 6-19 14-9 22 0 14 10 6 19 14 9 22 0 14Z" fill="#3fa873"/>
</svg>

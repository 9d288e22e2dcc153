<svg xmlns="http://www.w3.org/2000/svg" viewBox="0 0 32 32">
  <path d="M8 3h16a7 7 0 0 1 7 7v8a7 7 0 0 1-7 7H14l-7 6v-6a7 7 0 0 1-6-7v-8a7 7 0 0 1 7-7z" fill="#17695c"/>
  <circle cx="9" cy="14" r="3" fill="#ffd479"/>
  <circle cx="17" cy="14" r="2" fill="#f7f3e8"/>
  <circle cx="24" cy="14" r="2" fill="#f7f3e8"/>
</svg>

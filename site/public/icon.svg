<svg xmlns="http://www.w3.org/2000/svg" viewBox="0 0 32 32">
  <path fill="#1f5a8f" d="M0 5h32v7a4 4 0 0 0 0 8v7H0v-7a4 4 0 0 0 0-8z"/>
  <path fill="none" stroke="#fff" stroke-width="3" d="m10 16 4 4 8-8"/>
</svg>

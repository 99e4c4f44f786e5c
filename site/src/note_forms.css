.date-fields { display: grid; grid-template-columns: repeat(auto-fit, minmax(9rem, 1fr)); align-items: start; gap: 1rem }
.as-saved { overflow-wrap: anywhere }

nav { display: flex; align-items: center; gap: 0.15rem; min-height: 2rem; margin-bottom: 0.25rem }
p { margin: 0 auto 0 0 }
.back { margin-inline: 0.5rem; font-size: 0.85rem; white-space: nowrap }

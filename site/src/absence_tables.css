.name { white-space: normal }
.reason { white-space: normal; overflow-wrap: anywhere }
.ended { display: block; color: var(--muted-foreground); font-size: 0.8rem }
.buttons { display: inline-flex; gap: 0.25rem }

.name { white-space: normal }
.reason { white-space: normal; overflow-wrap: anywhere }
.ended { display: block; color: var(--muted-foreground); font-size: 0.8rem }
.buttons { display: inline-flex; gap: 0.25rem }
.question { text-align: start; white-space: normal }

/* This table is narrow, and a long name mustn't push its buttons out of view. */
.absent-days .dates { font-size: 0.875rem }
.absent-days .name { overflow-wrap: anywhere }

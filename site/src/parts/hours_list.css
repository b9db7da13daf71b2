.visitor-hours { margin-top: 0.2rem }
span { display: block; color: var(--foreground) }

.buttons { flex-wrap: nowrap; justify-content: end; gap: 0.25rem }
.standing { white-space: normal }
.lost { font-size: 0.82rem }

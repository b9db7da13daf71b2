.buttons { flex-wrap: nowrap; justify-content: end; gap: 0.25rem }

button { font: inherit; font-weight: 600; color: var(--primary-text); text-align: start; text-decoration: none; white-space: normal; }
button:hover { text-decoration: underline; }

.status-note { white-space: normal; line-height: 1.5; }
.badge { margin-inline-end: .2rem; }

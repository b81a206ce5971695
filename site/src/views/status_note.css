.status-note { display: flex; flex-wrap: wrap; align-items: baseline; gap: .1rem .5rem; padding-block: .15rem; white-space: normal; }
p { margin: 0; }

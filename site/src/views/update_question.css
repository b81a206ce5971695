p, ul { margin: 0; overflow-wrap: anywhere; }

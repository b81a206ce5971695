p, ul { margin: 0; overflow-wrap: anywhere; }
li + li { margin-top: .3rem; }

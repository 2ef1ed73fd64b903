.clash-list { border: 0; font-size: 0.875rem; }
li { overflow-wrap: anywhere; }

.move { display: grid; grid-template-columns: minmax(0, 1fr); gap: 0.4rem; }
p { margin: 0; font-size: 0.8125rem; overflow-wrap: anywhere; }

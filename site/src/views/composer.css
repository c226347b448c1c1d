form { display: grid; gap: 0.5rem; }
label { font: inherit; }
input { font-family: var(--font-mono); }
.verbs { display: grid; grid-template-columns: repeat(3, 1fr); gap: 0.4rem; }

.workout { display: grid; grid-template-columns: minmax(0, 1fr); gap: 1rem; outline: none; }
.heading { display: flex; flex-wrap: wrap; gap: 0.5rem 1rem; align-items: center; }
.titles { flex: 1 1 16rem; min-width: 0; }
.tools { display: flex; flex-wrap: wrap; gap: 0.4rem; }
h1 { font-size: clamp(1.7rem, 4vw, 2.4rem); line-height: 1.1; overflow-wrap: anywhere; }

.bench, .results { display: grid; gap: 1rem; }
.bench { grid-template-columns: minmax(0, 1.3fr) minmax(20rem, 0.95fr) minmax(0, 1fr); }
.results { grid-template-columns: minmax(0, 2.29fr) minmax(0, 1fr); align-items: start; }

.states { display: grid; gap: 0.35rem; }
.states div { display: flex; gap: 0.25rem; }
.states input { flex: 1; }
.states > button { justify-self: start; }

.seasons { display: flex; flex-wrap: wrap; gap: 0.25rem; }
.seasons button { gap: 0.25rem; }

.asked { padding-block-start: 0.75rem; border-block-start: 1px solid var(--border); }
h3 { margin: 0 0 0.35rem; font-size: 1.05rem; }
.buttons { display: flex; flex-wrap: wrap; gap: 0.35rem; margin-block-start: 0.6rem; }
button { flex: none; }
.backup { margin: 0.4rem 0 0; font-size: 0.9rem; overflow-wrap: anywhere; }
.unrecorded { margin: 0.4rem 0 0; overflow-wrap: anywhere; }
.unrecorded p { margin: 0; }
.unrecorded .names { margin-block-start: 0.3rem; font-size: 0.85rem; }

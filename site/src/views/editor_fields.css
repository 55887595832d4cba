.fields { display: grid; grid-template-columns: minmax(0, 1fr); align-content: start; gap: 0.9rem }

.segmented { width: 100% }
.segmented button { flex: 1 }

.segmented { width: 100% }
.segmented button { flex: 1 }

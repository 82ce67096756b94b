.phrases { display: flex; flex-wrap: wrap; gap: 0.75rem; align-items: end; }
.phrases label { flex: 1 1 11rem; }
.count { flex: 1 1 16rem; }

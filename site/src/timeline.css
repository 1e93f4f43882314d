.timeline { display: flex; flex-wrap: wrap; align-items: center; gap: 0.5rem 0.7rem; }
.timeline select { width: auto; }
.track { flex: 1 1 16rem; }
.track input { display: block; width: 100%; margin: 0; }

.forecast { display: flex; margin: 0; padding: 0 0.5rem; list-style: none; color: #7f96ba; }
.forecast li { flex: 1; display: grid; place-items: center; height: 1.4rem; margin: 0; }
.forecast .now { color: white; }
.arrow { display: inline-flex; }

.rewrites .chip { margin-top: 0.3rem; font-size: 0.8rem }
.rewrites > li { flex-wrap: nowrap; overflow-wrap: anywhere }
.rewrites button { flex: none }

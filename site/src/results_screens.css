.stats > div { padding-top: 0; border-top: 0 }
.whose { flex: 1 }

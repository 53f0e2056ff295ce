.stats > div { padding-top: 0; border-top: 0 }
.whose { flex: 1 }
.whose h2 { margin: 0; line-height: 1.5 }

.choices .ranked { grid-template-columns: auto 1fr auto; align-items: center; gap: .6rem }
.rank { display: grid; place-items: center; width: 1.6rem; height: 1.6rem; border-radius: 50%; background: var(--accent); font-size: .8rem; font-weight: 700 }
.rank.first { background: #f2c14e; color: #3b2a00 }

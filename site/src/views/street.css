.street { display: flex; gap: 0.4rem }
button { flex: 1 1 auto; gap: 0.3rem; padding-inline: 0.3rem; font-size: 0.8rem }

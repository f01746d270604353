.screen { margin-block: auto }
form { display: grid; gap: 1rem; justify-items: stretch; width: min(100%, 18rem); margin-inline: auto }
form button { width: 100% }

.receipt { width: min(100%, 40rem); margin-inline: auto }

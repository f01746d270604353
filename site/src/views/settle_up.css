.receipt { width: min(100%, 40rem); margin-inline: auto }
.on-screen { display: contents }
.on-paper { display: none }

@media print {
  .on-screen, .buttons { display: none }
  .on-paper { display: contents }
  .receipt { width: auto; margin: 0 }
}

.screen { margin-block: auto }
.art { width: 10rem; margin-inline: auto }
form { display: grid; gap: 1rem; justify-items: stretch; width: min(100%, 18rem); margin-inline: auto }
form button { width: 100%; white-space: normal }
.masked { -webkit-text-security: disc }
.in-forced-colors { display: none }

@media (forced-colors: active) {
  .in-own-colors { display: none }
  .in-forced-colors { display: inline }
}

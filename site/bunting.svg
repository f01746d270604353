<svg xmlns="http://www.w3.org/2000/svg" viewBox="0 0 420 76" width="420" height="76">
  <path d="M0 2Q210 62 420 2" fill="none" stroke="#b89a68" stroke-width="1.5"/>
  <path d="M-19 0h38L0 40z" fill="#8c2f4e" transform="translate(30 10.0) rotate(14)"/>
  <path d="M-19 0h38L0 40z" fill="#d9a441" transform="translate(90 22.2) rotate(9)"/>
  <path d="M-19 0h38L0 40z" fill="#4f7d6b" transform="translate(150 29.6) rotate(5)"/>
  <path d="M-19 0h38L0 40z" fill="#e7b9a6" transform="translate(210 32.0) rotate(0)"/>
  <path d="M-19 0h38L0 40z" fill="#3f5f8a" transform="translate(270 29.6) rotate(-5)"/>
  <path d="M-19 0h38L0 40z" fill="#d9a441" transform="translate(330 22.2) rotate(-9)"/>
  <path d="M-19 0h38L0 40z" fill="#c4603f" transform="translate(390 10.0) rotate(-14)"/>
</svg>

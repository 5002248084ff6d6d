h2 { font-size: 1.6rem; font-weight: 400; outline: none }

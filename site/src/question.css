h2 { font-size: 1.6rem; font-weight: 400; outline: none }

/* The buttons aren't disabled, since the keyboard may use them at once. */
.unready button { opacity: 0.4; cursor: not-allowed }

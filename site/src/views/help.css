.help { width: 40rem; max-width: calc(100vw - 2rem) }
header { display: flex; align-items: center; justify-content: space-between }
h2, h3, p, ol, ul { margin: 0 }
h3 { font-size: 1rem }
.help > :global(* + *) { margin-top: 0.6rem }
ol, ul { padding-inline-start: 1.3rem }
li + li { margin-top: 0.3rem }

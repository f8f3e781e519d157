.person { display: grid; grid-template-columns: auto minmax(0, auto) auto; justify-content: start; white-space: normal }
.person small { display: block }

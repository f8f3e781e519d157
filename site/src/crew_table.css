.person { white-space: normal }
.person small { display: block }

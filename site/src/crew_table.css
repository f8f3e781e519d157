.person small { display: block }

/* This keeps the page from jumping while a tab loads. */
[role=tabpanel] { min-height: 20rem; align-content: start }

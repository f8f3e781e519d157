.ready button { min-height: 2.75rem }
.press-report:empty { position: absolute }

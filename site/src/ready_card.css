.ready button { width: 100%; min-height: 2.75rem }
.press-report { --gap: .4rem }
.press-report:empty { position: absolute }

/* A narrow screen has this card above the picture, so that it takes no scrolling. */
@media (width < 56rem) {
  .ready { order: -1 }
}

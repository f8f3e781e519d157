/* Isolating isn't enough, since a text can end its own isolation. So each has a box of its own, which
   also cuts off whatever is drawn outside it. */
bdi { display: inline-block; max-width: 100%; overflow: clip; overflow-wrap: anywhere }

/* There's room for ordinary marks and overhangs, and a line grows to suit a tall script. */
bdi { padding: .15em .07em .05em; line-height: 1.5 }
span { line-height: normal }

/* A badge is usually one line, but this one ends in a name that may be long. */
.moved { white-space: normal }
.moved > .badge { display: inline-block; max-width: min(16rem, 100%); white-space: normal; overflow-wrap: anywhere; text-align: start }
.moved > del { white-space: nowrap }

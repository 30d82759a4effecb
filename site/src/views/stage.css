/* The margin leaves room for a take's badge, which hangs over the top on a phone. */
.stage { position: relative; scroll-margin-top: 0.75rem }

/* The margins leave room for a take's badge, which hangs over the top on a phone, and for a scroll
   that stops at a whole pixel. */
.stage { position: relative; scroll-margin-block: 0.75rem }

.coach { color: #f3d9a8; font-size: 1.05rem }

@media (max-width: 52rem) {
  /* There's room for the longest advice, so that a change of words doesn't move the instrument. */
  .coach { min-height: 2lh; font-size: min(0.95rem, 3.7vw); line-height: 1.35 }
}

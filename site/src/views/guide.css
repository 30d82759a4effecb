.welcome {
  position: absolute;
  top: 50%;
  left: 50%;
  display: grid;
  justify-items: center;
  gap: 0.7rem;
  width: min(30rem, 90%);
  padding: clamp(0.8rem, 2vw, 1.5rem);
  translate: -50% -50%;
  border-radius: 14px;
  text-align: center;
  background: var(--panel);
  box-shadow: 0 0 0 4px var(--hide), 0 12px 40px #0008;
}

.welcome h2 { font-size: clamp(1.1rem, 2.4vw, 1.55rem) }

.story {
  display: grid;
  grid-template-columns: repeat(auto-fit, minmax(min(18rem, 100%), 1fr));
  gap: 1.5rem 2.5rem;
  margin-top: 1.5rem;
}

.story h2 { margin-bottom: 0.5rem }
.story p, dl, dd { color: #cdbfac; font-size: 0.925rem; line-height: 1.6 }
dl { display: grid; grid-template-columns: auto 1fr; gap: 0.1rem 0.9rem }
dd { margin: 0 }

@media (max-width: 52rem) {
  /* It hangs over the empty list of stripes, so that the hide still shows. */
  .welcome {
    inset: auto 0 -5.45rem;
    z-index: 1;
    gap: 0.4rem;
    width: auto;
    translate: none;
    border-radius: 10px;
    box-shadow: none;
  }

  .welcome p { font-size: 0.875rem }
}

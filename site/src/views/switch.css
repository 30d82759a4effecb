.switch { padding-inline: 0.4rem; color: inherit }

.track {
  flex: none;
  width: 2rem;
  padding: 0.15rem;
  border-radius: 1rem;
  background: #75635a;
  transition: background 0.15s;
}

.track::before {
  content: "";
  display: block;
  width: 0.85rem;
  height: 0.85rem;
  border-radius: 50%;
  background: var(--hide);
  transition: translate 0.15s;
}

[aria-checked="true"] .track { background: var(--gold) }
[aria-checked="true"] .track::before { translate: 0.85rem; background: var(--ink) }

@media (forced-colors: active) {
  .track::before { background: ButtonText }
  .track { forced-color-adjust: none; background: ButtonFace; box-shadow: 0 0 0 1px ButtonText }
  [aria-checked="true"] .track { background: Highlight }
  [aria-checked="true"] .track::before { background: HighlightText }
}

.keyboard { display: grid; gap: 6px; touch-action: manipulation; user-select: none }
.keyboard > div { display: flex; justify-content: center; gap: 5px }

.key {
  flex: 0 0 calc((100% - 45px) / 10);
  min-width: 0;
  height: 44px;
  padding: 0;
  border: 0;
  border-radius: 8px;
  background: var(--raised);
  color: var(--frost);
  font-size: min(1.05rem, 7cqw);
  font-weight: 700;
  transition: background 0.25s, color 0.25s;
}

.key:hover { filter: brightness(1.25) }
.erase { flex-basis: 15% }
.found { background: var(--gold); color: var(--night) }
.missed { background: transparent; color: #7484b3; text-decoration: line-through }
.shadowed { background: #03071a; box-shadow: inset 0 0 0 2px var(--frost) }

@media (forced-colors: active) {
  .key { border: 1px solid ButtonText }
  .found { forced-color-adjust: none; background: ButtonText; color: ButtonFace }
  .missed { border: 1px dashed GrayText; color: GrayText }
  .shadowed { border: 4px solid Highlight }
}

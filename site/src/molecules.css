.heap, .hopper {
  position: absolute;
  pointer-events: none;
}

.heap {
  width: 18%;
  fill: var(--tone);
  translate: -50% calc(-100% - 1px);
}

.hopper {
  width: 1.05%;
  aspect-ratio: 1;
  border-radius: 50%;
  background: var(--tone);
}

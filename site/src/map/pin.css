.pin {
  position: absolute;
  display: grid;
  grid-template: max-content / max-content;
  place-content: center;
  width: 0;
  height: 0;
  scale: calc(var(--pin-size) / var(--zoom));
}

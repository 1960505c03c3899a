.letter {
  padding: 0.1rem 0.45rem;
  border-radius: 6px;
  background: var(--kitchen);
  color: #2a1a00;
  font-weight: 700;
}

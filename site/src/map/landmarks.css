.kitchen, .bridge { display: flex; align-items: center; justify-content: center; min-height: 0 }

.kitchen {
  gap: 2px;
  padding: 4px 6px;
  border: 2px solid var(--card);
  border-radius: 8px;
  background: var(--kitchen);
  color: #2a1a00;
  font-size: 12px;
  font-weight: 700;
  line-height: 1;
  box-shadow: 0 1px 5px #0007;
  cursor: grab;
  touch-action: none;
  user-select: none;
}

/* An open bridge shows its button only when it's pointed at, so that its arrow can be seen. */
.bridge { width: 24px; height: 24px; padding: 0; border-radius: 50%; background: var(--card); opacity: 0 }
.bridge:hover, .bridge:focus-visible, .bridge.closed { opacity: 1; box-shadow: 0 1px 4px #0006 }
.bridge.closed { background: var(--foreground); color: var(--card) }

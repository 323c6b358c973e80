.sheet {
  padding: 0.9rem 1.1rem 1.1rem;
  border-radius: 3px;
  background: var(--paper);
  color: var(--ink);
  box-shadow: 0 1px 2px #0003, 0 10px 30px -12px #0005;
}

.map {
  position: relative;
  border: 1.5px solid var(--ink);
  background: var(--sea);
  user-select: none;
}

.picture { display: block; width: 100%; }

.hold {
  min-height: 3.75rem;
  padding-inline: 1.6rem;
  border: 0;
  border-radius: 2rem;
  background: var(--spell);
  box-shadow: 0 5px 0 #2f9c95;
  color: var(--ink);
  font-size: 1.15rem;
  font-weight: 700;
  white-space: nowrap;
  touch-action: none;
  user-select: none;
  -webkit-user-select: none;
}

.hold[aria-pressed="true"] {
  translate: 0 4px;
  background: #d8fff8;
  box-shadow: 0 1px 0 #2f9c95, 0 0 30px var(--spell);
}

kbd {
  border-color: #24173366;
  background: none;
  color: inherit;
  font-size: 0.75rem;
}

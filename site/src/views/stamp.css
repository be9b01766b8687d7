.stamp {
  --nib: 2.3;
  display: block;
  margin-block: -0.3rem;
  padding: 0 0.25rem;
  border: 3px double;
  border-radius: 5px;
  color: var(--red-ink);
  font-size: 1.1rem;
  white-space: nowrap;
  rotate: -5deg;
}

@media (prefers-reduced-motion: no-preference) {
  .stamp { animation: thump 150ms ease-in; }
}

@keyframes thump {
  from { scale: 1.3; opacity: 0; }
}

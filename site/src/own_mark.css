.own-mark {
  background: var(--primary);
  color: var(--primary-foreground);
  white-space: nowrap;
  print-color-adjust: exact;
}

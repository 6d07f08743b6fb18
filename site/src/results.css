.answer { color: #f0c668; font: 700 clamp(2.5rem, 9vw, 5rem) / 1 var(--font-heading) }
.verdict { font-size: 1.35rem }

.name::before {
  content: "";
  display: inline-block;
  width: 0.75rem;
  height: 0.75rem;
  margin-inline-end: 0.5rem;
  border-radius: 50%;
  background: var(--seat);
}

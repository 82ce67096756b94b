.speaker {
  display: inline-flex;
  gap: 0.2rem;
  align-items: center;
  font-size: 0.72rem;
  font-weight: 650;
  letter-spacing: 0.07em;
  text-transform: uppercase;
  user-select: none;
}

.speaker :global(svg) { opacity: 0.35; }
.speaker:is(:hover, :focus-visible) :global(svg) { opacity: 1; }

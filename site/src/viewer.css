.viewer { display: grid; grid-template: minmax(0, 1fr) auto / minmax(0, 1fr); height: 100%; margin: 0 }
.canvas { min-height: 0; cursor: grab; touch-action: pan-y pinch-zoom }
.canvas:active { cursor: grabbing }

figcaption {
  position: relative;
  display: grid;
  grid-template-columns: 11rem minmax(0, 14rem);
  gap: 0.5rem;
  justify-content: center;
  align-items: center;
  margin: 0;
  padding: 0.1rem 1rem;
  background: color-mix(in srgb, var(--paper) 55%, transparent);
  color: var(--foreground);
  font-size: 0.875rem;
}

@media print {
  figcaption { display: block; text-align: center }
  input { display: none }
}

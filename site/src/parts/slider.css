/* A slider keeps only sideways drags for itself. */
input { touch-action: pan-y pinch-zoom }

/* Chromium forbids a pinch on this inner box, whatever the styles say, so the box has to go. */
input::-webkit-slider-container { display: contents }

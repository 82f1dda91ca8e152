#map-only { flex: none; }

/* Its words take two lines where the headline needs the room. */
@media (max-width: 63rem) {
  #map-only { width: min-content; padding: 0.2rem 0.4rem; font-size: 0.75rem; line-height: 1.1; white-space: normal; }
}

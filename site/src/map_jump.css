.to-map { position: absolute; inset-block-start: .7rem; inset-inline-end: 1rem }

/* own_map.css moves the map at this same width. */
@media not (max-width: 44rem) {
  .jump { display: none }
}

/* A pile of accents in a name mustn't be drawn over the lines above and below it. A name is inline, so it's whatever holds it that clips. */
:global(:has(> bdi)) { overflow: clip; text-overflow: ellipsis }

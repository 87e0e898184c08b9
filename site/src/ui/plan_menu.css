/* A title can be wider than a phone. */
.replaced { white-space: normal }

/* It has room for the longest function, so that nothing below it moves from step to step. */
.excerpt { min-height: 15.5rem; }

.program { --code-max-height: 65vh; width: min(46rem, 94vw); max-width: none; }

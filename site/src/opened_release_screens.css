.remarks { display: grid; gap: .25rem }
.remarks p { margin: 0; white-space: pre-line }

/* Nobody should take a release for the working copy. */
.release { padding: 0 .45em; font-size: .75em; line-height: 1.3; font-weight: 600; border: 1px solid }

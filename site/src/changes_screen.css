h2 { margin: 0; font-size: 1.15rem }
.choices select { min-width: 10rem }
.words { white-space: pre-line }

@media print { .choices { display: none } }

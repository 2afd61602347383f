section { max-width: 48rem }
h2 { margin: 0; font-size: 1.15rem }
.obstacles { display: block }
.obstacles ul { margin: .25rem 0 0 }

.title { display: grid; padding-block: 0.25rem; overflow-wrap: anywhere }
.title a { color: inherit; font-weight: 600; text-decoration: none }
.title a:hover { text-decoration: underline }

.projects { display: grid; gap: 1rem; grid-template-columns: repeat(auto-fill, minmax(min(19rem, 100%), 1fr)) }
.project { position: relative; display: flex; flex-direction: column; gap: 1rem }
.project hgroup { margin-block-end: auto }
.activity time { display: inline-block }
.project:hover, .offer { border-color: var(--primary) }

/* The title's link covers its whole card. */
.project a { color: inherit; text-decoration: none }
.project a::after { content: ""; position: absolute; inset: 0 }

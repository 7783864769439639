.projects { display: grid; gap: 1rem; grid-template-columns: repeat(auto-fill, minmax(min(19rem, 100%), 1fr)) }
.project { position: relative; display: flex; flex-direction: column; gap: 1rem }
.project hgroup { margin-block-end: auto }

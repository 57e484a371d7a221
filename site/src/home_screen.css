.home { display: grid; gap: 2rem; max-width: 60rem; margin-inline: auto }
.stage { padding-block: 2.5rem; text-align: center }
h1 { font-size: clamp(1.7rem, 5vw, 2.6rem) }
.ways-in { display: flex; flex-wrap: wrap; align-items: start; justify-content: center; gap: 0.75rem 1rem }
.ways-in > span { line-height: 2rem }
.ways-in form { align-items: start; justify-content: center }
.ways-in input { width: 11.5rem }
.tables { display: grid; grid-template-columns: repeat(auto-fill, minmax(17rem, 1fr)); gap: 0.75rem; padding: 0; list-style: none }
.tables li { margin: 0 }

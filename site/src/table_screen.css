.invitation { max-width: 40rem; margin: 8vh auto 0; padding-block: 3rem; align-items: center; justify-items: center; text-align: center }
.table main { display: grid; grid-template-columns: minmax(0, 1fr); align-content: start; gap: 0.75rem }
.table { display: grid; grid-template-columns: minmax(0, 1fr); gap: 0.75rem }

@media (min-width: 62rem) {
  .table { grid-template-columns: minmax(0, 1fr) 18rem }
}

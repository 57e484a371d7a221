// The first screen, where someone opens a table, joins one, or goes back to one.
import icons { Icon }
import router
import ../../src/tables
import ./layout { Shell }
import ./table_card { TableCard }

type TypedCode = Text where not it.is_blank(), "Enter the code that your host sent you."

view Home() at "/" in Shell {
  live summaries = await Server.tables.mine()

  <main class="home">
    <section class="stage stack">
      <h1>"Will it knot, or come to nothing?"</h1>
      <p class="muted">"Tie a hidden loop, say what you like about it, and bet on the pull."</p>
      <div class="ways-in">
        <button
          class="primary"
          on.click={
            code = await Server.tables.open()
            router.push("/tables/{code}")
          }
        >
          <Icon name={icons.plus}/>
          "Open a table"
        </button>
        <span class="muted">"or"</span>
        <JoinByCode/>
      </div>
    </section>
    <section class="stack">
      <h2>"Your tables"</h2>
      if @summaries.is_empty() { <p class="empty">"You aren't at a table yet."</p> }
      <ul class="tables">
        for summary in @summaries { <li><TableCard summary={summary}/></li> }
      </ul>
    </section>
  </main>
}

view JoinByCode() {
  // Looking first means that a wrong code is explained here, where it can be corrected.
  action find(code: TypedCode) {
    skip if running

    tidy = code.trim().upper_ascii()
    _ = await Server.tables.visit(tidy)
    router.push("/tables/{tidy}")
  }

  <form class="row" on.submit={find(form)}>
    <div>
      <input
        name="code"
        aria-label="Table code"
        placeholder="Table code"
        autocomplete="off"
        autocapitalize="characters"
        data-never-store=""
      />
    </div>
    <button>"Find table"</button>
  </form>
}

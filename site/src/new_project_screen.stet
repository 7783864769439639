import router
import ../../src/projects
import ../../src/terms { Currency }
import ./layout { Field, Shell }

view NewProjectScreen() at "/new" in Shell {
  <title>"New project"</title>
  <hgroup>
    <h1>"New project"</h1>
    <p>"You'll be its writer. The client's lead sees these terms before they join."</p>
  </hgroup>
  <form
    class="card short-form"
    on.submit={
      id = await Server.projects.start(form)
      router.push("/projects/{id}/team")
    }
  >
    <Field
      label="What you're writing"
      name="title"
      placeholder="Spring launch page"
      required
      autofocus
    />
    <Field label="Client company" name="client" required/>
    <div class="columns" style.--column-width="8rem">
      <Field label="Included rounds" name="included_rounds" inputmode="numeric" value="2" required/>
      <Field label="Fee per extra round" name="extra_fee" inputmode="decimal" required/>
      <label>
        "Currency"
        <select name="currency" value="usd">
          for currency in Currency.all {
            <option value={currency.name}>{currency.name.upper_ascii()}</option>
          }
        </select>
      </label>
    </div>
    <footer>
      <button type="button" class="ghost" on.click={router.push("/")}>"Cancel"</button>
      <button class="primary">"Start project"</button>
    </footer>
  </form>
}

// The first screen, where an observer types in remarks.
import ../../src/remarks
import ./layout { Field, Station }

view Desk() at "/" in Station {
  live latest = await Server.remarks.latest()

  <title>"Desk"</title>
  <h1>"Read a remark"</h1>
  <form
    class="card"
    on.submit={
      _ = await Server.remarks.save(form)
      form.reset()
    }
  >
    <Field label="Remark" name="text" required/>
    <Field label="Log date (UTC)" name="logged_on" type="date" required/>
    <button class="primary">"Save to the log"</button>
  </form>
  <ul class="list">
    for i, text in @latest key i { <li>{text}</li> }
  </ul>
}

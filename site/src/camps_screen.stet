// The list of camps.
import ../../src/camps
import ./layout { Field, Shell }
import ../../src/account

view CampsScreen() at "/" in Shell {
  live me = await Server.account.me()
  live all_camps = await Server.camps.list()

  <title>"Camps"</title>
  <h1>"Camps"</h1>
  <ul class="list">
    for camp in @all_camps {
      <li>
        {camp.details.name} if camp.is_base { <span class="badge primary">"Base"</span> }
      </li>
    }
  </ul>
  if @me.is_quartermaster {
    <form
      on.submit={
        _ = await Server.camps.add(form)
        form.reset()
      }
    >
      <Field label="Name" name="name" required/>
      <button class="primary">"Add camp"</button>
    </form>
  }
}

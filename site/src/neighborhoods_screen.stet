// The neighborhoods that pantries are listed under.
import ../../src/account
import ../../src/neighborhoods
import ./layout { Layout }

view NeighborhoodsScreen() at "/neighborhoods" in Layout {
  live me = await Server.account.me()
  live all = await Server.neighborhoods.list()

  <title>"Neighborhoods"</title>
  <h1>"Neighborhoods"</h1>
  if @me?.is_coordinator == true { <NewNeighborhoodForm/> }
  <ul class="list">
    for neighborhood in @all { <li>{neighborhood.name}</li> }
  </ul>
}

view NewNeighborhoodForm() {
  <form
    class="row"
    on.submit={
      _ = await Server.neighborhoods.add(form)
      form.reset()
    }
  >
    <div>
      <input name="name" aria-label="New neighborhood" placeholder="New neighborhood" required/>
    </div>
    <button class="primary">"Add"</button>
  </form>
}

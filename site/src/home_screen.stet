// The first screen: the user's quartets, and a form to start another.
import ../../src/quartets
import ./layout { Field, HomeLayout }

view HomeScreen() at "/" in HomeLayout {
  live cards = await Server.quartets.mine()

  <h1>"Your quartets"</h1>
  for card in @cards {
    <article class="quartet card"><h2>{card.name}</h2></article>
  }
  <form
    on.submit={
      _ = await Server.quartets.start(form)
      form.reset()
    }
  >
    <Field label="Quartet's name" name="name" required autocomplete="off"/>
    <button class="primary">"Start a quartet"</button>
  </form>
}

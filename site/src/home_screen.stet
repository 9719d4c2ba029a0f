// The first screen: the user's quartets, and a form to start another.
import router
import ../../share/requests { new_request }
import ../../src/quartets { Membership }
import ./layout { Field, HomeLayout }

view HomeScreen() at "/" in HomeLayout {
  live memberships = await Server.quartets.mine()

  <h1>"Your quartets"</h1>
  if @memberships.is_empty() {
    <p class="muted">
      "You aren't in a quartet yet. If you play in one, ask its arranger for the link to your chair."
    </p>
  }
  <div class="quartets">
    for membership in @memberships { <QuartetCard membership={membership}/> }
    <NewQuartetForm/>
  </div>
}

view QuartetCard(membership: Membership) {
  <a class="quartet card stack" href="/quartets/{membership.id}" aria-label={membership.name}>
    <hgroup><h2>{membership.name}</h2><p>{own_place(membership)}</p></hgroup>
    <dl>
      for chair in membership.chairs {
        <dt>{chair.part.title}</dt>
        <dd class.muted={chair.player is none}>{chair.player?.name else "Empty chair"}</dd>
      }
    </dl>
  </a>
}

fn own_place(membership: Membership) -> Text {
  part = membership.part else return "You arrange"
  if membership.is_arranger { return "You arrange, and play the {part.in_words}" }
  "You play the {part.in_words}, and {membership.arranger} arranges"
}

view NewQuartetForm() {
  // The key says that it's always for the same thing, so that Stet puts a typed name back after a
  // reload even if the quartets beside it have changed.
  <form
    class="new-quartet card"
    key={1}
    on.submit={
      id = await Server.quartets.start(form, _request: new_request())
      router.push("/quartets/{id}/players")
    }
  >
    <hgroup>
      <h2>"Arranging for a quartet?"</h2>
      <p>"Name it, and then invite its players."</p>
    </hgroup>
    <Field label="Quartet's name" name="name" required autocomplete="off"/>
    <button class="primary">"Start a quartet"</button>
  </form>
}

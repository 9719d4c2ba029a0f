// Where an invitation's link leads. A visitor signs in or joins first, at the same address.
import router
import ../../src/players
import ./layout { HomeLayout }

view InvitationScreen(code: Text) at "/invitations/{code}" in HomeLayout {
  live welcome = await Server.players.invitation(code)

  <title>"Join {@welcome.quartet_name}"</title>
  <div class="card stack sign-in">
    <h1>{@welcome.quartet_name}</h1>
    <p>"{@welcome.arranger} has saved you a chair, to play the {@welcome.part.in_words}."</p>
    if @welcome.own_part is some(part) {
      <p class="alert">
        "You already play the {part.in_words} in this quartet. To move, give up that chair first."
      </p>
    } else {
      <button
        class="primary"
        on.click={
          quartet_id = await Server.players.accept(code)
          router.replace("/quartets/{quartet_id}")
        }
      >
        "Take the chair"
      </button>
    }
  </div>
}

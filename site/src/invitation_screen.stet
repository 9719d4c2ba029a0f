// Where an invitation's link leads. A visitor signs in or joins first, at the same address.
import router
import ../../src/players
import ./layout { HomeLayout }

// The link is /invitations#CODE, since a browser never sends what follows the #.
view InvitationScreen() at "/invitations" in HomeLayout {
  var code: Text? = none

  // The server draws the first screen without the code, and would say that the link has ended.
  task read_code {
    restart on router.fragment()

    // On the way to the quartet, the address has no code.
    if @code is none or not router.fragment().is_empty() { @code = router.fragment() }
  }

  if @code is some(code) { <Invitation key={code} code={code}/> }
}

view Invitation(code: Text) {
  live welcome = Server.players.invitation(code)

  // Taking the chair uses the link up, and this screen stays until the quartet's has loaded.
  var is_seated = false

  if @is_seated {
    <p role="status">"The chair is yours."</p>
  } else if @welcome.failure is some(error) {
    <h1>{error.message}</h1>
    <a href="/">"Go to your quartets"</a>
  } else if @welcome is some(welcome) {
    <title>"Join {welcome.quartet_name}"</title>
    <div class="card stack sign-in">
      <h1>{welcome.quartet_name}</h1>
      <p>"{welcome.arranger} has saved you a chair, to play the {welcome.part.in_words}."</p>
      if welcome.own_part is some(part) {
        <p class="alert">
          "You already play the {part.in_words} in this quartet. To move, give up that chair first."
        </p>
      } else {
        <button
          class="primary"
          on.click={
            quartet_id = await Server.players.accept(code)
            @is_seated = true
            router.replace("/quartets/{quartet_id}")
          }
        >
          "Take the chair"
        </button>
      }
    </div>
  }
}

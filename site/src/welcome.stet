// What a visitor sees: what the app is for, and the form to sign in or join.
import router
import ../../share/parts { Part }
import ../../share/shades { Shade }
import ./sign_in { SignInForm }

pub view Welcome() {
  <main class="welcome">
    <div class="stack">
      <h1>"Give the Viola a Turn"</h1>
      <p class="lead">
        "After a rehearsal, each player marks the bars that felt awkward, comfortable or idle. The arranger sees where one is struggling while another has nothing to do."
      </p>
      <Example/>
    </div>
    <div class="stack">
      if router.segments().first() == "invitations" {
        <p class="alert primary sign-in">"Sign in or create an account to see your invitation."</p>
      }
      <SignInForm/>
    </div>
  </main>
}

// Each part's sixteen bars, as shades and their lengths.
const example: List<(Part, List<(Shade, Int)>)> = [
  (:first_violin, [(:comfortable, 4), (:awkward, 12)]),
  (:second_violin, [(:comfortable, 16)]),
  (:viola, [(:idle, 12), (:comfortable, 4)]),
  (:cello, [(:comfortable, 16)]),
]

view Example() {
  <figure>
    <div class="example" aria-hidden="true">
      for line in example key line.0 {
        (part, stretches) = line
        <i>{part.short_title}</i>
        <div>
          for i, stretch in stretches key i {
            (shade, length) = stretch
            <div class="shade-{shade.name}" style.flex-grow={length}>
              <span>{shade.title}</span>
            </div>
          }
        </div>
      }
    </div>
    <figcaption>"Bars 5–12 could go from the first violin to the viola."</figcaption>
  </figure>
}

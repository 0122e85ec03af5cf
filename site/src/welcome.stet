// What someone sees before they've signed in.
import ../../share/season { Stage }
import ./sign_in { SignInForm }
import ./sketch { Sketch }

pub view Welcome() {
  <main class="welcome">
    <div class="paper framed">
      <div class="triptych">
        for stage in Stage.all {
          <Sketch stage={stage} color={:pink} is_painted={true}/>
        }
      </div>
      <h1>"An Artist for Each Plant"</h1>
      <p>
        "A plate shows one plant in bud, flower and fruit, each drawn from life. Tell us when you're visiting, and we'll show you which you could finish."
      </p>
    </div>
    <SignInForm/>
  </main>
}

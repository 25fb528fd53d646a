// What a visitor sees: the idea, beside the form to sign in.
import ./sign_in { SignInForm }
import ./tiles { BookTile, VacantTile }

pub view Welcome() {
  <main class="welcome">
    <div class="pitch">
      <p class="eyebrow">"Reading Challenge Card"</p>
      <h1>"You do the reading. We'll do the shuffling."</h1>
      <p class="muted">
        "Log what you finish, and tick every prompt that it fits. A book can fill only one, so we move yours around to fill as much of your card as they can."
      </p>
    </div>
    <div class="entrance"><SignInForm/></div>
    <div class="example" aria-hidden="true">
      <BookTile prompt="Set at sea" title="Life of Pi" author="Yann Martel"/>
      <BookTile prompt="In translation" title="The Odyssey" author="Homer"/>
      <VacantTile prompt="Told in letters"/>
    </div>
  </main>
}

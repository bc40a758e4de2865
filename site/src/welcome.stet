// What a visitor sees: the idea, and the sign-in form.
import icons { Icon }
import ./sign_in { SignInForm }
import ./vote_dots { Dots }

pub view Welcome() {
  <main>
    <div class="stack pitch">
      <p class="eyebrow row"><Icon name={icons.layers}/>"Carryover"</p>
      <h1>"The retrospective that remembers"</h1>
      <p class="muted">
        "Post topics and spend a few secret votes. Whatever misses the agenda keeps its votes, so the small things that bother you every week get their turn."
      </p>
    </div>
    <div class="entrance"><SignInForm/></div>
    <figure class="card" aria-label="An example">
      <figcaption>"The staging database resets every Monday"</figcaption>
      <ExampleRetro number={1} carried={0} added={2}>
        <span class="badge">"Left over"</span>
      </ExampleRetro>
      <ExampleRetro number={2} carried={2} added={3}>
        <span class="badge">"Left over"</span>
      </ExampleRetro>
      <ExampleRetro number={3} carried={5} added={2}>
        <span class="badge success">"Discussed"</span>
      </ExampleRetro>
    </figure>
  </main>
}

view ExampleRetro(number: Int, carried: Int, added: Int, children: view()) {
  <div class="example">
    <span class="muted">"Retro {number}"</span>
    <span class="tally" role="img" aria-label="{carried} carried and {added} new votes">
      <Dots count={carried} tone={:carried}/>
      <Dots count={added} tone={:fresh}/>
    </span>
    children()
  </div>
}

// The bill beside the stage, which has the title and the rest of the controls.

pub view Masthead() {
  <header class="masthead">
    <p class="billing">"Twice nightly, in wood and ribbon"</p>
    <h1>"The " <em>"Quick Change"</em> " Ladder"</h1>
  </header>
}

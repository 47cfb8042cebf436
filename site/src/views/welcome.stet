// The first screen.
import ./turning { Onward }

pub view Welcome() {
  <article>
    <p class="eyebrow">"A friendship in seven nights"</p>
    <h1 id="title" tabindex="-1">"Friends in " <em>"Opposite Order"</em></h1>
    <p class="lead">
      "Every ten years a small moon passes your tower, going the wrong way. Its keeper lives backward. Tonight is your first meeting, and her last."
    </p>
    <dl>
      <dt>"Ask"</dt>
      <dd>"Whatever she remembers, you have yet to do."</dd>
      <dt>"Give"</dt>
      <dd>"Whatever you lend her, she is giving back."</dd>
      <dt>"Confess"</dt>
      <dd>"Whatever you remember, she will have to live."</dd>
    </dl>
    <p class="lead">"Afterward, read the very same words as she heard them."</p>
    <Onward reader={:you} night={1}>"Climb the tower"</Onward>
  </article>
}

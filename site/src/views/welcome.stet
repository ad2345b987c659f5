// The first screen, for as long as the club has no cooks.
import ../dish { Picture }
import ../notebook
import ../sample
import ./tub { TubShape }

pub view Welcome(on.start) {
  <div class="hero">
    <div class="stack">
      <h1>"Bring one batch. Leave with one you want more."</h1>
      <p class="lead">
        "Everyone in your recipe club ranks the other dishes, and this page finds the circles of "
        "trades that leave nobody worse off."
      </p>
      <div class="row">
        <button class="primary" on.click={on.start()}>"Add the first cook"</button>
        <button on.click={notebook.fill_if_empty(sample.club())}>"Try a sample club"</button>
      </div>
      <p class="muted">"There's nothing to sign up for. Just pass one device round the table."</p>
    </div>
    <Carousel/>
  </div>
  <ol class="tiles how">
    <li class="paper">
      <h2>"Say what you brought"</h2>
      <p>"List what's in your dish, and anything that you don't eat."</p>
    </li>
    <li class="paper">
      <h2>"Take a turn"</h2>
      <p>"Sort the other dishes into love, like and no thanks."</p>
    </li>
    <li class="paper">
      <h2>"Watch the circles"</h2>
      <p>"Each cook points to their favorite, and closed circles trade."</p>
    </li>
    <li class="paper">
      <h2>"Label and freeze"</h2>
      <p>"Print a label for each batch, with the recipe on it."</p>
    </li>
  </ol>
}

const pictures: List<Picture> = [:stew, :pie, :dumpling, :curry, :pasta]

view Carousel() {
  <svg
    viewBox="-170 -170 340 340"
    role="img"
    aria-label="Five tubs of food being passed round a circle"
  >
    <circle class="table" r="160"/>
    for at, picture in pictures key at {
      <g transform="rotate({at * 72})">
        <path class="arrow" d="M43-101A110 110 0 0 1 82-73m-12-3l12 3l-2-12"/>
        <g class="orbit">
          <g transform="translate(0 -110) rotate({-at * 72})">
            <g class="upright"><TubShape picture={picture} cook_id={at + 1}/></g>
          </g>
        </g>
      </g>
    }
    <text y="20">"❄"</text>
  </svg>
}

// The first step: who's in the club, and what each of them brought.
import ../club { Cook }
import ../notebook
import ./frame { Frame }
import ./tub { Tub, hue }
import ./welcome { Welcome }

view Cooks() at "/" in Frame {
  <title>"Freezer Meal Swap"</title>
  if notebook.club.cooks.is_empty() { <Welcome/> } else { <Roster/> }
}

view Roster() {
  live club = notebook.club
  live batches = notebook.swap.entrants.size

  <header>
    <hgroup>
      <h1>
        if @club.name.is_blank() { "Your recipe club" } else { {@club.name} }
      </h1>
      <p>
        "{@club.cooks.size.with_noun("cook", "cooks")}, {@batches.with_noun("batch", "batches")} to swap"
      </p>
    </hgroup>
  </header>
  <ul class="tiles" tabindex="-1">
    for cook in @club.cooks { <CookCard cook={cook}/> }
  </ul>
}

view CookCard(cook: Cook) {
  <li class="cook paper tinted" style.--hue={hue(cook.id)}>
    <header>
      if cook.dish is some(dish) { <Tub picture={dish.picture} cook_id={cook.id}/> }
      <hgroup>
        <h2>{cook.name}</h2>
        <p class="dish">{cook.dish?.name else "No dish this month"}</p>
      </hgroup>
    </header>
    if cook.dish is some(dish) {
      <p class="ingredients">{dish.ingredients.join(", ")}</p>
      if dish.clash(cook.excluded) is some(clash) {
        <p class="alert warning">"Sitting out, since this dish has “{clash.ingredient}” in it."</p>
      }
    }
    <footer>
      <p class="excluded">
        if cook.excluded.is_empty() {
          "Eats everything"
        } else {
          "Excludes " <b>{cook.excluded.join(", ")}</b>
        }
      </p>
    </footer>
  </li>
}

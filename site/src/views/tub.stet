// A batch is drawn as a freezer tub, whose lid has the color of the cook who made it.
import ../dish { Picture }

// Steps of the golden angle keep neighbors' colors far apart, however many cooks there are.
pub fn hue(cook_id: Int) -> Int { (cook_id.floor_mod(360) * 137 + 253) % 360 }

pub view Tub(picture: Picture, cook_id: Int, size: Int = 64) {
  <svg viewBox="-34 -30 68 60" width={size} aria-hidden="true">
    <TubShape picture={picture} cook_id={cook_id}/>
  </svg>
}

// This goes inside another drawing. It's 64 wide and 56 high, and centered on the origin.
pub view TubShape(picture: Picture, cook_id: Int) {
  <g class="tinted" style.--hue={hue(cook_id)}>
    <path class="body" d="M-28-18h56l-4 39a8 8 0 0 1-8 7h-32a8 8 0 0 1-8-7z"/>
    <rect class="lid" x="-32" y="-28" width="64" height="12" rx="5"/>
    <path class="shine" d="M-25-23h14"/>
    <text y="16">{picture.emoji}</text>
  </g>
}

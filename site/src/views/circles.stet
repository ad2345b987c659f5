// The third step: the replay of the swap, with its controls.
import icons { Icon }
import ../notebook
import ../replay { Caption }
import ../swaps { Swap }
import ./frame { Frame, TooFewDishes }
import ./results { Results }
import ./ring { Ring }
import ./settling { Settling, left_to_sort }

view Circles() at "/swap" in Frame {
  <title>"Swap · Freezer Meal Swap"</title>
  if notebook.swap.entrants.size < 2 {
    <TooFewDishes/>
  } else {
    // If another tab changes the outcome, the replay starts over.
    <Replay key={notebook.swap.outcome} swap={notebook.swap}/>
  }
}

const scene_time = 3s

view Replay(swap: Swap) {
  var at = 0
  var is_playing = false

  live scenes = replay.scenes(swap.outcome)
  live last = @scenes.size - 1
  live scene = @scenes[min(@at, @last)]

  fn go_to(index: Int) { (@at, @is_playing) = (index.clamp(0, @last), false) }

  // The first scene has been on show already, so playing moves on from it at once.
  fn play() {
    @at = if @at == @last { 0 } else { @at + 1 }
    @is_playing = @at < @last
  }

  task advance {
    run while @is_playing

    while @at < @last {
      await sleep(scene_time)
      @at += 1
    }

    @is_playing = false
  }

  <header>
    <h1>"The swap"</h1>
    if @at < @last {
      <button on.click={go_to(@last)}>"Skip to the end"</button>
    } else {
      <a class="button primary" href="/labels">"Make the labels"<Icon name={icons.arrow_right}/></a>
    }
  </header>
  <Settling date={:no_labels}/>
  <div class="stage paper">
    <Ring swap={swap} scene={@scene}/>
    <div class="story">
      <div class="controls">
        if @is_playing {
          <button class="play" on.click={@is_playing = false}>
            <Icon name={icons.pause}/>"Pause"
          </button>
        } else {
          <button class="play" class.primary={@at < @last} on.click={play()}>
            if @at < @last {
              <Icon name={icons.play}/>"Play"
            } else {
              <Icon name={icons.rotate_ccw}/>"Replay"
            }
          </button>
        }
        <button
          class="icon"
          aria-label="Previous step"
          disabled={@at == 0}
          on.click={go_to(@at - 1)}
        >
          <Icon name={icons.chevron_left}/>
        </button>
        <button
          class="icon"
          aria-label="Next step"
          disabled={@at == @last}
          on.click={go_to(@at + 1)}
        >
          <Icon name={icons.chevron_right}/>
        </button>
        <span class="step end muted">"Step {@at + 1} of {@scenes.size}"</span>
      </div>
      <progress aria-hidden="true" max={@last} value={@at}></progress>
      <Narration caption={@scene.caption(swap)}/>
      <StillToRank/>
      <CircleList
        swap={swap}
        count={@scene.circles_done()}
        on.pick={go_to(replay.closing_of(@scenes, value))}
      />
    </div>
  </div>
  if @at == @last { <Results/> }
}

view Narration(caption: Caption) {
  <div class="caption" role="status">
    <h2>{caption.title}</h2>
    <ul>
      for at, line in caption.lines key at { <li>{line}</li> }
    </ul>
  </div>
}

// The circles that have traded so far. Picking one goes back to it.
view CircleList(swap: Swap, count: Size, on.pick: Size) {
  <ol class="circles" aria-label="Circles so far">
    for at, circle in swap.outcome.circles[..count] key at {
      <li>
        <button class="plain" on.click={on.pick(at)}>
          <Icon name={icons.rotate_ccw}/>{replay.summary(swap, circle)}
        </button>
      </li>
    }
  </ol>
}

pub view StillToRank() {
  if not notebook.unfinished.is_empty() {
    <p class="alert warning unfinished">
      <span>
        "{left_to_sort(notebook.unfinished)}, which count as no thanks for now. "
        <a href="/rank">"Finish ranking"</a>
      </span>
    </p>
  }
}

import icons { Icon }
import widgets/toasts
import ./rules/show
import ./ui/desk { Desk }
import ./ui/game
import ./ui/keys
import ./ui/pianist { MusicButton }
import ./ui/screens { Stage }

view Page() {
  <div class="house dark" on.keydown={keys.press(event)}>
    <header>
      <h1>"Pedal the Projector"</h1>
      <Progress/>
      <div class="tools">
        <MusicButton/>
        <button class="ghost small" on.click={keys.show_help()}>
          <Icon name={icons.circle_question_mark}/><span>"How to play"</span>
        </button>
      </div>
    </header>
    <main>
      <Stage/>
      <Desk/>
    </main>
    if keys.shows_help { <keys.Help/> }
    <toasts.ToastList/>
  </div>
}

// A strip of film with a frame for each reel, which shows the stars that it earned.
view Progress() {
  live stars = game.show.stars_by_reel()

  <div class="progress">
    <p>
      if game.show.reel_number() is some(number) { "Reel {number} of {show.reel_count}" }
    </p>
    <ol aria-hidden="true">
      for at in 0..show.reel_count {
        <li class.current={game.show.reel_number() == at + 1}>
          if @stars.get(at) is some(earned) { "{earned}" }
        </li>
      }
    </ol>
    <p class="total">"★ {game.show.stars()}"</p>
  </div>
}

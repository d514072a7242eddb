import icons { Icon }
import widgets/dialog
import widgets/toasts
import ./cinema { Cinema }
import ./film/film
import ./film/splash
import ./film/stunts { Fall, Swing }
import ./sets/studio
import ./ui/archive
import ./ui/archive/answers
import ./ui/archive/best
import ./ui/archive/old_best
import ./ui/desk { Desk }
import ./ui/game
import ./ui/keys
import ./ui/logbook_dialog { LogbookButton, LogbookDialog }
import ./ui/pianist { MusicButton }
import ./ui/screens { Stage }

// Each scene is computed once. Motion is worked out only while a film is shot, and a film is shot
// only as a show opens or moves on. package.stet keeps those two steps from the code that draws.
claim never uses Fall.pose_at except [film.shoot]
claim never uses Swing.poses except [film.shoot]
claim never uses splash.drops except [film.shoot]
claim never uses splash.foam except [film.shoot]
claim never uses film.shoot except [studio.make_film]
claim never uses studio.make_film except [Cinema.new, Cinema.go_on]
claim never uses Cinema.go_on except [game.go_on]

// Nothing is forgotten unless the player has just agreed to it.
claim before archive.clear() { dialog.confirm returned true }
claim never uses answers.clear except [archive.clear]
claim never uses best.clear except [archive.clear]
claim never uses old_best.clear except [archive.clear]

// Only an answer is ever logged.
claim never uses answers.save except [game.log_new_answer]

view Page() {
  <div class="house dark" on.keydown={keys.press(event)}>
    <header>
      <h1>"Pedal the Projector"</h1>
      <Progress/>
      <div class="tools">
        <LogbookButton/>
        <MusicButton/>
        <button class="ghost small" on.click={keys.show_help()}>
          <Icon name={icons.circle_question_mark}/><span>"How to play"</span>
        </button>
      </div>
      <archive.Trouble/>
    </header>
    <main>
      <Stage/>
      <Desk/>
    </main>
    if keys.shows_help { <keys.Help/> }
    if logbook_dialog.is_open {
      <LogbookDialog can_drill={game.show.allows_drill()} on.drill={game.start_drill(value)}/>
    }
    <dialog.ConfirmDialog/>
    <toasts.ToastList/>
  </div>
}

// A strip of film with a frame for each reel, which shows the stars that it earned.
view Progress() {
  live stars = game.show.stars_by_reel()

  <div class="progress">
    <p>
      if game.show.reel_number() is some(number) { "Reel {number} of {game.show.reel_count()}" }
    </p>
    <ol aria-hidden="true" class.two-parts={game.show.drill is none}>
      for at in 0..game.show.reel_count() {
        <li class.current={game.show.reel_number() == at + 1}>
          if @stars.get(at) is some(earned) { "{earned}" }
        </li>
      }
    </ol>
    <p class="total">"★ {game.show.stars()}"</p>
  </div>
}

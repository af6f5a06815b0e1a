// Which screen is up, and what the player can do there. It knows nothing about the terminal.
import ./game { Game }
import ./sky { Direction }

pub type Mode = title | ready | running | paused | round_over

pub type App {
  pub readonly game: Game,
  pub readonly mode: Mode = :title,
  pub readonly rows_fallen: Int = 0,
}

pub fn App.new(seed: u64) -> App { App { game: Game(seed) } }

// Does whatever comes next: starts, pauses, resumes or turns to a new poem.
pub fn App.proceed(edit self) {
  if @mode is :round_over { @game.advance() }
  @mode = match @mode {
    :title | :round_over => :ready
    :ready | :paused => :running
    :running => :paused
  }
}

pub fn App.pause(edit self) {
  if @mode is :running { @mode = :paused }
}

pub fn App.steer(edit self, direction: Direction) {
  if @mode is :running { @game.round.steer(direction) }
}

pub fn App.toss(edit self) {
  if @mode is :running { @game.round.toss() }
}

pub fn App.tick(edit self) {
  if @mode is not :running { return }
  @game.round.tick()
  @rows_fallen += 1
  if @game.round.outcome() is not :playing { @mode = :round_over }
}

// Which screen is up, and what the player can do there. It knows nothing about the terminal.
import ./collection { Collection, Limerick }
import ./game { Game }
import ./sky { Direction }

pub type Mode = title | ready | running | paused | round_over

pub type App {
  pub readonly game: Game,
  pub readonly mode: Mode = :title,
  // Whether the collection covers the game.
  pub readonly is_browsing: Bool = false,
  pub readonly rows_fallen: Int = 0,
  // It includes those that aren't saved yet.
  pub readonly collection: Frozen<Collection>,
  pub readonly unsaved: List<Limerick> = [],
  // Why the last save failed, if it did.
  pub readonly save_problem: Text? = none,
}

pub fn App.new(seed: u64, take collection: Collection) -> App {
  App { game: Game(seed), collection: Frozen.of(collection) }
}

// Does whatever comes next: starts, pauses, resumes or turns to a new poem.
pub fn App.proceed(edit self) {
  if @mode is :round_over { @game.advance() }
  @mode = match @mode {
    :title | :round_over => :ready
    :ready | :paused => :running
    :running => :paused
  }
}

pub fn App.pause(edit self) {
  if @mode is :running { @mode = :paused }
}

pub fn App.open_collection(edit self) {
  @pause()
  @is_browsing = true
}

pub fn App.close_collection(edit self) { @is_browsing = false }

pub fn App.steer(edit self, direction: Direction) {
  if @mode is :running { @game.steer(direction) }
}

pub fn App.toss(edit self) {
  if @mode is :running { @game.toss() }
}

pub fn App.tick(edit self) {
  // A limerick is collected when its line is accepted, and at no other time.
  claim if old @mode is :running and @game.round.outcome() is :won {
    @unsaved == old @unsaved + [@game.limerick()] and @collection.limericks.has(@game.limerick())
  } else {
    @unsaved == old @unsaved and @collection == old @collection
  }

  if @mode is not :running { return }
  @game.tick()
  @rows_fallen += 1
  if @game.round.outcome() is not :playing { @mode = :round_over }
  if @game.round.outcome() is :won {
    limerick = @game.limerick()
    @collection.edit_value(collection => collection.add([limerick]))
    @unsaved.push(limerick)
  }
}

// `latest` is what the file holds now.
pub fn App.note_saved(edit self, take latest: Collection) {
  (@collection, @unsaved, @save_problem) = (Frozen.of(latest), [], none)
}

pub fn App.note_save_failed(edit self, reason: Str) { @save_problem = reason }

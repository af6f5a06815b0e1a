// Which screen is up, and what the player can do there. It knows nothing about the terminal.
import ./bests { Bests }
import ./collection { Collection, Limerick }
import ./game { Game }
import ./sky { Direction }

pub type Mode = title | ready | running | paused | round_over

pub type App {
  pub readonly game: Game,
  pub readonly mode: Mode = :title,
  // Whether the collection covers the game.
  pub readonly is_browsing: Bool = false,
  pub readonly rows_fallen: Int = 0,
  // It includes those that aren't saved yet.
  pub readonly collection: Frozen<Collection>,
  pub readonly bests: Bests,
  pub readonly unsaved: List<Limerick> = [],
  // Why the last save failed, if it did.
  pub readonly save_problem: Text? = none,
}
  claim (@mode is :round_over) == (@game.round.outcome() is not :playing)
  // A line that's been won is in the collection, and so is all that waits to be saved.
  claim if @game.round.outcome() is :won and @game.limerick() returns limerick {
    @collection.limericks.has(limerick)
  }
  claim @collection.has_all(@unsaved)
  // Nothing ever leaves the collection, and only a save takes a limerick off the waiting list.
  claim every method { @collection.has_all((old @collection).limericks) }
  claim every method except [note_saved] {
    every limerick in old @unsaved { @unsaved.has(limerick) }
  }
  // No key or pause can slip a limerick in.
  claim every method except [tick, note_saved] {
    @collection == old @collection and @unsaved == old @unsaved
  }
  // Only a toss or a new poem changes which words are tossed.
  claim every method except [toss, proceed] { @game.round.tossed == old @game.round.tossed }
  // The poem stays until its round is over, and then gives way to a different one.
  claim every method except [proceed] { @game.poem == old @game.poem }

pub fn App.new(seed: u64, take collection: Collection) -> App {
  claim result.collection == collection

  App { game: Game(seed), bests: Bests(collection), collection: Frozen.of(collection) }
}

// Does whatever comes next: starts, pauses, resumes or turns to a new poem.
pub fn App.proceed(edit self) {
  claim if old @mode is :round_over {
    @game.round.tossed.is_empty() and @game.poem.first_line() != (old @game.poem).first_line()
  } else {
    identical(@game, old @game)
  }

  if @mode is :round_over { @game.advance() }
  @mode = match @mode {
    :title | :round_over => :ready
    :ready | :paused => :running
    :running => :paused
  }
}

pub fn App.pause(edit self) {
  if @mode is :running { @mode = :paused }
}

pub fn App.open_collection(edit self) {
  @pause()
  @is_browsing = true
}

pub fn App.close_collection(edit self) { @is_browsing = false }

pub fn App.steer(edit self, direction: Direction) {
  claim if old @mode is :running {
    @game.round.basket == sky.steered(old @game.round.basket, direction, 1)
  } else {
    identical(@game, old @game)
  }

  if @mode is :running { @game.steer(direction) }
}

pub fn App.toss(edit self) {
  claim if old @mode is not :running { identical(@game, old @game) }

  if @mode is :running { @game.toss() }
}

pub fn App.tick(edit self) {
  // A limerick is collected when its line is accepted, and at no other time.
  claim if old @mode is :running and @game.round.outcome() is :won {
    @unsaved == old @unsaved + [@game.limerick()] and @collection.limericks.has(@game.limerick())
  } else {
    @unsaved == old @unsaved and @collection == old @collection
  }

  // It's collected once, and nothing else comes with it.
  claim every at in (old @collection).limericks.size..@collection.limericks.size {
    @collection.limericks[at] == @game.limerick()
      and not @collection.limericks[..at].has(@game.limerick())
  }

  // The words fall whenever the game is running, and only then.
  claim if old @mode is :running {
    @game.round.sky.drops[1..] == (old @game.round.sky.drops)[..sky.rows - 1]
  } else {
    identical(@game, old @game)
  }

  if @mode is not :running { return }
  @game.tick()
  @rows_fallen += 1
  if @game.round.outcome() is not :playing { @mode = :round_over }
  if @game.round.outcome() is :won {
    limerick = @game.limerick()
    @collection.edit_value(collection => collection.add([limerick]))
    @bests.consider(limerick)
    @unsaved.push(limerick)
  }
}

// `latest` is what the file holds now.
pub fn App.note_saved(edit self, take latest: Collection) {
  proved require latest.has_all(@collection.limericks)

  // They differ only if something else has changed the file.
  if latest.limericks != @collection.limericks { @bests = Bests(latest) }
  (@collection, @unsaved, @save_problem) = (Frozen.of(latest), [], none)
}

pub fn App.note_save_failed(edit self, reason: Str) { @save_problem = reason }

// The state of the workbench, and what the player can do to it. It knows nothing about the screen.
import bytes { Bytes }
import ./bests { Bests, Goal, Standing }
import ./editor { Editor }
import ./game { Game, GameSnapshot }
import ./levels { Level }
import ./pieces { Piece, Row, longest_row }
import ./round { Finding, Verdict }

// The game's answer to the last thing that the player did.
pub type Notice =
  | opening
  | welcome_back
  | row_is_empty
  | row_is_full
  | finding(Finding)
  | verdict(Verdict)
  | gave_up

// The two jobs that the player switches between.
pub type Desk = experiment | theory

pub type Dialog = help | give_up | quit | start_over

// The draft was copied from this position on the bench, and the player's own row is waiting.
data Recall { at: Size, set_aside: List<Piece> }

pub type App {
  pub readonly game: Game,
  // This is false if the player chose the seed, and so could know the secrets.
  pub readonly sets_bests: Bool,
  // How this round's win compared with the best before it. It's kept, since that best may be gone.
  pub readonly standing: Standing? = none,
  // The row that's being built.
  pub readonly draft: List<Piece> = [],
  recalled: Recall? = none,
  pub editor: Editor = Editor.new(),
  pub readonly desk: Desk = :experiment,
  pub readonly notice: Notice = :opening,
  // This changes with every answer, even one that's repeated, so the bench can scroll to its row.
  pub readonly answer_count: Size = 0,
  pub dialog: Dialog? = none,
  // The player has agreed to start over. The sitting then puts another App in this one's place.
  pub is_abandoned: Bool = false,
}
  claim @draft.size <= longest_row and own_row(@draft, @recalled).size <= longest_row
  claim if position_in(@notice) is some(at) { at < @game.round.bench.size }
  claim every method {
    @game.keeps_open_round(old @game) and @game.is_scored_since(old @game)
  }

  claim every method { @sets_bests == old @sets_bests }

  // A row that's set aside is lost only by testing a row, or once the round is over.
  claim every method {
    if old @recalled is not none and old @game.round.status is :open {
      own_row(@draft, @recalled) == own_row(old @draft, old @recalled)
        or (@notice is :finding(_) and @answer_count > old @answer_count)
    }
  }

// Returns the row that the player was building, whether it's on the desk or set aside.
spec fn own_row(draft: List<Piece>, recalled: Recall?) -> List<Piece> {
  if recalled is some(recall) { recall.set_aside } else { draft }
}

pub fn App.new(level: Level, seed: u64, sets_bests: Bool = false) -> App {
  claim result.game.current.level == level and result.game.total_score() == 0
  claim result.sets_bests == sets_bests

  App { game: Game.new(level, seed), sets_bests }
}

// The part of the workbench that outlasts a sitting.
pub type Snapshot {
  game: GameSnapshot,
  sets_bests: Bool,
  standing: Standing?,
  draft: List<Piece>,
  recalled: Recall?,
  editor: Editor,
  desk: Desk,
}
  claim @draft.size <= longest_row and own_row(@draft, @recalled).size <= longest_row

pub Snapshot is Bytes

pub fn App.wins(self) -> Bests {
  claim if @sets_bests {
    identical(result, Bests.won_in(@game))
  } else {
    every goal: Goal { result.best(goal) is none }
  }

  if @sets_bests { Bests.won_in(@game) } else { Bests.new() }
}

pub fn App.snapshot(self) -> Snapshot {
  Snapshot {
    game: @game.snapshot(),
    sets_bests: @sets_bests,
    standing: @standing,
    draft: @draft,
    recalled: @recalled,
    editor: @editor,
    desk: @desk,
  }
}

pub fn App.resume(take snapshot: Snapshot) -> App {
  Snapshot { game: saved, sets_bests, standing, draft, recalled, editor, desk } = take snapshot
  game = Game.resume(saved)
  notice: Notice = match game.round.status {
    :open => :welcome_back
    :won => :verdict(:win)
    :given_up => :gave_up
  }

  App { game, sets_bests, standing, draft, recalled, editor, desk, notice }
}

// Resuming changes nothing but what the game last said, and the dialog that was open.
pub proof fn resuming_changes_nothing(app: App) {
  claim is_same_workbench(App.resume(app.snapshot()), app)
}

spec fn is_same_workbench(a: App, b: App) -> Bool {
  identical(a.game, b.game)
    and (a.sets_bests, a.standing) == (b.sets_bests, b.standing)
    and (a.draft, a.recalled, a.editor, a.desk) == (b.draft, b.recalled, b.editor, b.desk)
}

// Returns the position on the bench of the row that the notice is about.
pub fn App.marked(self) -> Size? { position_in(@notice) }

fn position_in(notice: Notice) -> Size? {
  match notice {
    :finding(:new(at)) | :finding(:known(at)) => at
    :verdict(:refuted_by(at)) | :verdict(:counterexample(at)) => at
    :opening | :welcome_back | :row_is_empty | :row_is_full | :verdict(:win) | :gave_up => none
  }
}

fn App.answer(edit self, notice: Notice) {
  proved require if position_in(notice) is some(at) { at < @game.round.bench.size }

  @notice = notice
  @answer_count += 1
}

pub fn App.switch_desk(edit self) {
  claim identical(@game, old @game)

  @desk = if @desk is :experiment { :theory } else { :experiment }
}

pub fn App.add_piece(edit self, piece: Piece) {
  claim identical(@game, old @game)

  if @draft.size < longest_row { @draft.push(piece) } else { @notice = :row_is_full }
}

pub fn App.remove_piece(edit self) {
  claim identical(@game, old @game)

  _ = @draft.pop()
}

pub fn App.reverse_draft(edit self) {
  claim identical(@game, old @game)

  @draft.reverse()
}

// Steps through the bench as through a shell's history, so that a row can be varied. One step past
// the newest row is the player's own.
pub fn App.recall(edit self, step: Int) {
  claim identical(@game, old @game)
  claim own_row(@draft, @recalled) == own_row(old @draft, old @recalled)
  claim if old @recalled is some(before) and before.at + step == @game.round.bench.size {
    @recalled is none and @draft == before.set_aside
  }

  bench = @game.round.bench
  at = (@recalled?.at else bench.size) + step
  if at < 0 or at > bench.size { return }

  set_aside = @recalled?.set_aside else @draft
  @draft = if at < bench.size { bench[at].row } else { set_aside }
  @recalled = if at < bench.size { Recall { at, set_aside } } else { none }
}

pub fn App.test_draft(edit self) {
  claim if Row.of(old @draft) is some(row) {
    @notice is :finding(finding)
      and (@game.round, finding) == (old @game.round).after_experiment(row)
  } else {
    @notice is :row_is_empty and @game.round == old @game.round
  }

  claim if @notice is :finding(_) { @draft.is_empty() and @recalled is none }

  row = Row.of(@draft) else {
    @notice = :row_is_empty
    return
  }

  @answer(:finding(@game.experiment(row)))
  @draft.clear()
  @recalled = none
}

// A wrong theory stays in the editor, ready to be mended from its start.
pub fn App.propose(edit self) {
  claim @editor.theory() == (old @editor).theory()
  claim @notice is :verdict(verdict)
    and (@game.round, verdict) == (old @game.round).after_proposing(@editor.theory())

  @answer(:verdict(@game.propose(@editor.theory())))
  @editor.move_to_start()
}

// A win is compared just once, so its line stays the same after it has become the best.
pub fn App.compare_win(edit self, bests: Bests) {
  claim identical(@game, old @game)
  claim if old @standing is not none or not @sets_bests { @standing == old @standing }

  if @sets_bests and @game.round.status is :won and @standing is none {
    @standing = bests.standing_of(@game.current)
  }
}

pub fn App.give_up(edit self) {
  claim @game.round.status is :given_up and @notice is :gave_up

  @game.give_up()
  @notice = :gave_up
}

pub fn App.start_next_round(edit self) {
  claim identical(@game, (old @game).after_starting_next_round())
  claim @draft.is_empty() and @recalled is none

  @game.start_next_round()
  self = App { game: @game, sets_bests: @sets_bests }
}

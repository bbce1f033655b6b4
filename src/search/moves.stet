// Random changes to a casting. Each recasts a few related nights, and the latest can be undone.
import random { Rng }
import ./board { Board }
import ./score { Picks, Score, Stage }

// These were chosen by trials on large seasons with no room to spare.
const longest_chain = 4
const longest_reach = 8

pub type Mover {
  pub readonly board: Board,
  stage: Stage,
  rng: Rng,
  undo_log: List<UndoEntry> = [],         // The nights that the latest move touched.
  open: List<Int> = [],                   // Those of them that it has yet to recast.
  pub readonly before: ProofOnly<Picks>,  // The picks before the latest move.
}
  claim @board.plan.allows(@before)
  claim @undo_log.all_distinct(entry => entry.night)
  claim every entry in @undo_log {
    0 <= entry.night < @before.size and entry.previous == @before[entry.night]
  }
  claim every night, pick in @board.picks { pick == @before[night] or touches(@undo_log, night) }
  claim @open.all_distinct(night => night)
  claim every night in @open { touches(@undo_log, night) and @board.picks[night] is none }

// A night, and its pick before the move.
data UndoEntry { night: Int, previous: Int? }

spec fn touches(undo_log: [UndoEntry], night: Int) -> Bool {
  any entry in undo_log { entry.night == night }
}

// Whether this is a later point of the same move.
spec fn Mover.continues(self, earlier: Mover) -> Bool {
  @board.plan == earlier.board.plan
    and @before == earlier.before
    and every entry in earlier.undo_log { touches(@undo_log, entry.night) }
}

// Whether the latest move has cleared a night, and has taken it up to recast it.
spec fn Mover.is_filling(self, night: Int) -> Bool {
  touches(@undo_log, night) and @board.picks[night] is none and not @open.has(night)
}

pub fn Mover.new(take board: Board, stage: Stage, seed: u64) -> Mover {
  claim result.board.plan == (old board).plan

  Mover { before: proof_only(board.picks), board, stage, rng: random.new(seed) }
}

pub fn Mover.score(self) -> Score { @stage.view(@board.score) }

// Half of the moves start from a night in `focus`.
pub fn Mover.shake(edit self, focus: [Int]) {
  proved require not focus.is_empty(), @board.plan.has_nights(focus)
  claim @board.plan == old @board.plan and @before == old @board.picks

  @undo_log.clear()
  @open.clear()
  @before = proof_only(@board.picks)
  is_focused = @rng.below(2) == 0
  night = if is_focused { focus[@rng.below(focus.size)] } else { @rng.below(@board.picks.size) }
  may_repack = @stage is :guarantees | :announcements
  if may_repack and @rng.below(4) == 0 { @repack(night) } else { @displace(night) }
}

pub fn Mover.undo(edit self) {
  claim @board.plan == old @board.plan and @board.picks == old @before

  @open.clear()
  for at, entry in @undo_log {
    invariant every night, pick in @board.picks {
      if touches(@undo_log[..at], night) { pick is none } else { pick == (old @board.picks)[night] }
    }

    @board.clear(entry.night)
  }

  for at, entry in @undo_log {
    invariant every night, pick in @board.picks {
      if touches(@undo_log[at..], night) { pick is none } else { pick == @before[night] }
    }

    if entry.previous is some(choice) { @board.award(entry.night, choice) }
  }
}

// Recasts a stretch of nights from one end to the other. In a crowded run, the pairs' rests
// interlock, so that no night can entry unless its neighbors all do.
fn Mover.repack(edit self, middle: Int) {
  proved require 0 <= middle < @board.picks.size, @open.is_empty()
  claim @continues(old self)

  first = max(middle - @rng.between(0, longest_reach), 0)
  last = min(middle + @rng.between(0, longest_reach), @board.picks.size - 1)
  for night in first..last + 1 {
    invariant every done in first..night { @is_filling(done) }

    @clear(night)
  }

  is_backward = @rng.below(2) == 0
  for step in 0..last + 1 - first {
    invariant every night in first..=last {
      (if is_backward { last - night } else { night - first }) < step or @is_filling(night)
    }

    @fill(if is_backward { last - step } else { first + step })
  }
}

// Forces a random pair into a night, and recasts the nights that this displaces. The first few of
// those may displace others in turn.
fn Mover.displace(edit self, first: Int) {
  proved require 0 <= first < @board.picks.size, @open.is_empty()
  claim @continues(old self)

  choice_count = @board.plan.nights[first].choices.size
  if choice_count == 0 { return }
  @clear(first)
  @force(first, @rng.below(choice_count))

  var chain = @rng.below(longest_chain)
  while not @open.is_empty() {
    decreases (chain, @open.size)

    night = @open.swap_remove(@rng.below(@open.size))
    if chain > 0 and @cheapest(night, may_displace: true) is some(choice) {
      @force(night, choice)
      chain -= 1
    } else {
      @fill(night)
    }
  }
}

// Awards a night, whatever is in the way. Each lead may also give up another night in exchange.
fn Mover.force(edit self, night: Int, choice: Int) {
  proved require @is_filling(night), @board.plan.offers(night, choice)
  claim @continues(old self)

  while @board.obstacle(night, choice) is some(other) {
    decreases @board.picks.count(pick => pick is not none)

    @reopen(other)
  }

  for lead in @board.plan.nights[night].choices[choice].leads {
    // Clearing more nights never takes room away.
    invariant @board.plan.has_room(@board.picks, night, choice)

    count = @board.appearances(lead.dancer)
    if count > 0 and @rng.below(2) == 0 { @reopen(@board.night_of(lead.dancer, @rng.below(count))) }
  }

  @board.award(night, choice)
}

fn Mover.fill(edit self, night: Int) {
  proved require @is_filling(night)
  claim @continues(old self)
  claim every other, pick in @board.picks { other == night or pick == (old @board.picks)[other] }
  claim @open == old @open

  if @cheapest(night, may_displace: false) is some(choice) { @board.award(night, choice) }
}

fn Mover.reopen(edit self, night: Int) {
  proved require 0 <= night < @board.picks.size, @board.picks[night] is not none
  claim @open == old @open + [night]
  claim @continues(old self)
  claim @board.picks == (old @board.picks).with_item_at(night, none)

  @clear(night)
  @open.push(night)
}

fn Mover.clear(edit self, night: Int) {
  proved require 0 <= night < @board.picks.size
  claim @continues(old self) and touches(@undo_log, night) and @open == old @open
  claim @board.picks == (old @board.picks).with_item_at(night, none)

  if not @undo_log.any(entry => entry.night == night) {
    @undo_log.push(UndoEntry { night, previous: @board.picks[night] })
  }

  @board.clear(night)
}

// Breaks ties at random.
fn Mover.cheapest(edit self, night: Int, may_displace: Bool) -> Int? {
  proved require 0 <= night < @board.picks.size
  claim identical(self, Mover { ..old self, rng: @rng })
  claim if result is some(choice) {
    @board.plan.offers(night, choice)
      and (may_displace or @board.plan.has_room(@board.picks, night, choice))
  }

  var cheapest: Int? = none, least = Score {}, ties = 0
  for choice in 0..@board.plan.nights[night].choices.size {
    if not may_displace and @board.obstacle(night, choice) is not none { continue }

    // Even a stage that ignores the announced casts leans toward them, so that it strays less.
    whole = @board.cost(night, choice)
    cost = Score { ..@stage.view(whole), changed: whole.changed }
    if cost > least { continue }
    ties = if cost < least { 1 } else { ties + 1 }
    least = cost
    if @rng.below(ties) == 0 { cheapest = choice }
  }

  cheapest
}

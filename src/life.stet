// How White escapes for good, by making two eyes.
part proofs/life

import ./board { Board, Move, group_with_a_liberty_stays, play_keeps_board_legal, takes_ko }
import ./points { Point, Points, are_apart, neighbors_are_mutual, nothing_else_is_joined }
import ./search { Fight, KoRule, is_in_room, play_barring }

// Whether the white group at `target` has two eyes, as has each group that its eyes depend on.
pub spec fn is_alive(board: Board, target: Point) -> Bool {
  opaque
  any alive: Points { alive.has(target) and live_together(board, alive) }
}

// No black move anywhere on the board captures a group that's alive, or takes away its eyes.
pub proof fn life_is_for_good(board: Board, target: Point, move: Move) {
  require board.all_breathe() and is_alive(board, target)
  claim if board.play(:black, move) is some(next) {
    next.white.has(target) and is_alive(next, target)
  }

  if move is :stone(point) and board.play(:black, move) is some(next) {
    prove every alive: Points {
      if live_together(board, alive) { live_together(next, alive) }
    } by {
      all_outlast_a_stone(board, alive, point, next)
    }
  }
}

// So Black can't force its capture, in any number of moves. White need only pass.
pub proof fn life_is_never_captured(
  fight: Fight,
  rule: KoRule,
  previous: Board,
  board: Board,
  move: Move,
  limit: Int,
) {
  require board.all_breathe() and is_alive(board, fight.target)
  claim not fight.forces(rule, previous, board, move, limit)
  decreases max(limit, 0)

  life_is_for_good(board, fight.target, move)
  play_keeps_board_legal(board, :black, move)
  if limit > 0 and board.play(:black, move) is some(after) {
    prove is_in_room(fight.room, :pass) and after.play(:white, :pass) == after
    prove every again: Move { not fight.forces(rule, after, after, again, limit - 1) } by {
      life_is_never_captured(fight, rule, after, after, again, limit - 1)
    }
  }
}

// Whether Black would have to fill the whole area to take away this group's liberties there.
fn is_eye_of(board: Board, area: Points, group: Points) -> Bool {
  area.overlaps(group.neighbors()) and area.among(board.empty()).is_within(group.neighbors())
}

// Returns the eyes that keep the white group at `target` alive even if White never moves again, or
// none if they wouldn't. This is Benson's algorithm: drop each group that has fewer than two eyes,
// and each area that a dropped group borders, until there's nothing more to drop.
pub fn eyes(board: Board, target: Point) -> List<Points>? {
  claim if result is not none { is_alive(board, target) }

  var groups = board.white.groups(), areas = board.white.complement().groups()
  spec var alive = board.white
  while groups.find_where(group => areas.count(area => is_eye_of(board, area, group)) < 2)
      is some(at) {
    invariant alive.is_within(board.white) and are_apart(groups) and are_apart(areas)
    invariant every group in groups { board.white.has_group(group) and group.is_within(alive) }
    invariant every point in 0..64 {
      if alive.has(point) {
        any group in groups { group.has(point) }
      }
    }

    invariant every area in areas { is_enclosed(board, alive, area) }

    weak = groups.swap_remove(at)
    areas.retain(area => not area.overlaps(weak.neighbors()))
    prove every area in areas { not area.neighbors().overlaps(weak) } by {
      neighbors_are_mutual(weak, area)
    }

    spec alive = alive.minus(weak)
  }

  prove every group in groups {
    every point in 0..64 {
      if group.has(point) { has_eyes_at(board, alive, point) }
    }
  } by {
    kept_group_has_eyes(board, alive, areas, group, point)
  }

  prove live_together(board, alive)

  if not groups.any(group => group.has(target)) { return none }
  areas.filter(area => groups.any(group => is_eye_of(board, area, group)))
}

// Whether, with Black to play, White is sure of two eyes within `limit` more moves. Black may take
// and retake any ko, and White never takes one.
pub spec fn will_live(fight: Fight, board: Board, limit: Int) -> Bool {
  if is_alive(board, fight.target) { return true }
  limit > 0 and every attack: Move {
    if is_in_room(fight.room, attack) and board.play(:black, attack) is some(next) {
      next.white.has(fight.target) and any reply: Move {
        is_in_room(fight.room, reply)
          and next.play(:white, reply) is some(after)
          and not takes_ko(next, :white, after)
          and will_live(fight, after, limit - 1)
      }
    }
  }
}

pub spec fn saves(fight: Fight, board: Board, move: Move, limit: Int) -> Bool {
  board.play(:white, move) is some(after)
    and not takes_ko(board, :white, after)
    and will_live(fight, after, limit - 1)
}

spec fn can_save(fight: Fight, board: Board, limit: Int) -> Bool {
  opaque
  any move: Move {
    is_in_room(fight.room, move) and saves(fight, board, move, limit)
  }
}

// Whether this white move forces two eyes within `limit` white moves, without taking a ko.
pub fn lives_with(fight: Fight, board: Board, move: Move, limit: Int) -> Bool {
  claim if result { saves(fight, board, move, limit) }

  after = play_barring(:white, board, :white, move) else return false
  if eyes(after, fight.target) is not none { return true }

  if limit <= 1 { return false }

  for at, attack in fight.moves {
    invariant every tried in fight.moves[..at] {
      if after.play(:black, tried) is some(next) {
        next.white.has(fight.target) and can_save(fight, next, limit - 1)
      }
    }

    next = after.play(:black, attack) else continue
    if fight.is_won(next) or not can_live(fight, next, limit - 1) { return false }
  }

  proof every_attack_is_met(fight, after, limit - 1)
  true
}

pub fn can_live(fight: Fight, board: Board, limit: Int) -> Bool {
  claim if result { can_save(fight, board, limit) }

  limit > 0 and fight.moves.any(move => lives_with(fight, board, move, limit))
}

// The fewest white moves that force two eyes, unless that's more than `limit`.
pub fn moves_to_live(fight: Fight, board: Board, limit: Int) -> Int? {
  claim if result is some(count) { 1 <= count <= limit }

  for count in 1..=limit {
    if can_live(fight, board, count) { return count }
  }

  none
}

pub proof fn more_time_is_no_harm(fight: Fight, board: Board, limit: Int, more: Int) {
  require limit <= more
  claim if will_live(fight, board, limit) { will_live(fight, board, more) }

  if limit > 0 {
    prove every after: Board {
      if will_live(fight, after, limit - 1) { will_live(fight, after, more - 1) }
    } by {
      more_time_is_no_harm(fight, after, limit - 1, more - 1)
    }
  }
}

proof fn every_attack_is_met(fight: Fight, board: Board, limit: Int) {
  require limit > 0 and every attack: Move {
    if is_in_room(fight.room, attack) and board.play(:black, attack) is some(next) {
      next.white.has(fight.target) and can_save(fight, next, limit)
    }
  }

  claim will_live(fight, board, limit)
}

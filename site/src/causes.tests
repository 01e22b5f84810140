// A builder who presses anything, followed by a slow model of the rules for clearing and choosing.
import random
import ./build { Build }
import ./helpers { end_checkpoint, journal_up_to }
import ./layouts { Layout }
import ./matrix { Axis }
import ./presoldered { Presoldered }
import ./simulation { Mishap, appearing, shows }

data Model {
  // The suspects that have been repaired or cleared to no avail.
  failed: List<Fault> = [],
  // The cleared suspects that mustn't be asked for.
  barred: List<Fault> = [],
  // The parts that each key had when it died, until it responds with them all.
  died_with: Map<Position, List<Part>> = Map(),
  // What had failed among the parts of a key that then responded without some of them.
  paused: List<Fault> = [],
  refitted: List<(Part, Position)> = [],
  // The dead keys that have had a part taken off since they were tried.
  opened: List<Position> = [],
  repaired: List<Fault> = [],
  has_only_cleared: Bool = true,
  // The sockets came soldered, and no checkpoint has found every key working yet.
  is_bypassing: Bool,
}

fn Model.could_blame(self, board: Build, part: Part, key: Position) -> Bool {
  board.stacks[key].has(part) and not (part == :socket and @is_bypassing)
}

fn keys_of(board: Build, fault: Fault) -> List<Position> {
  board.layout.positions().filter(key => fault.silences(key))
}

// Each line's pin and the break just past its last working key, unless a working key rules it out.
fn line_faults(board: Build) -> List<Fault> {
  var found = List<Fault>()
  for line in Axis.all.flat_map(axis => board.layout.lines(axis)) {
    keys = board.layout.keys_on(line).map(key => key.at)
    last_working = keys.find_last_where(key => board.working.has(key)) else -1
    if last_working == -1 { found.push(:pin(line)) }
    if keys.get(last_working + 1) is some(key) { found.push(:gap(line.axis, key)) }
  }

  found
}

fn Model.others(self, board: Build, suspect: Fault) -> List<List<Fault>> {
  keys = keys_of(board, suspect)
  var found = List<List<Fault>>()
  if board.working.is_empty() { found.push([:controller]) }
  for fault in line_faults(board) {
    if keys.all(key => fault.silences(key)) { found.push([fault]) }
  }

  left_in = keys.filter(key => not @repaired.any(fault => fault.culprit()?.1 == key))
  for part in [Part.switch, Part.socket, Part.diode] {
    if keys.all(key => @could_blame(board, part, key)) {
      found.push(left_in.map(key => Fault.joint(part, key)))
      found.push(left_in.map(key => Fault.dud(part, key)))
    }
  }

  found.filter(faults => not faults.is_empty() and faults != [suspect])
}

fn dead_keys(board: Build) -> List<Position> {
  board.layout.positions().filter(key => not board.working.has(key))
}

// The dead keys that have no suspect left.
fn Model.run_out(self, board: Build) -> List<Position> {
  wiring = line_faults(board)
  dead_keys(board).filter(key => {
    fitted = [Part.diode, Part.socket, Part.switch].filter(part => @could_blame(board, part, key))
    own = fitted.map(part => Fault.joint(part, key)) + fitted.map(part => Fault.dud(part, key))
    (own + wiring).all(fault => @failed.has(fault) or not fault.silences(key))
  })
}

// Pauses, forgets or carries on with the search of this key's own parts.
fn Model.follow_search(edit self, board: Build, key: Position) {
  fitted = Part.all.filter(part => board.stacks[key].has(part))
  if board.working.has(key) {
    @paused += @failed.filter(fault => fault.culprit()?.1 == key)
    if (@died_with.get(key) else []).all(part => fitted.has(part)) {
      @paused.retain(fault => not fault.silences(key))
      _ = @died_with.swap_remove(key)
    }
  } else if not @died_with.has(key) {
    @died_with[key] = fitted
  } else if @refitted.first_where(((_, at)) => at == key) is some((part, _)) {
    @failed += @paused.filter(fault => fault.silences(key) and fault != :joint(part, key))
  }
}

fn Model.diagnosis(self, board: Build) -> List<Fault> {
  keys = board.stacks.map((at, stack) => faults.Probe { at, outermost: stack.outermost() })
  diagnosis.diagnose(Pattern { keys, working: board.working }, @failed)
}

fn Model.test_keys(edit self, edit board: Build, working: [Position]) {
  end_checkpoint(edit board, working)
  for key in board.layout.positions() { @follow_search(board, key) }
  @failed.retain(fault => not working.any(key => fault.silences(key)))
  run_out = @run_out(board)
  @barred.retain(fault => not (run_out + working).any(key => fault.silences(key)))
  if run_out == dead_keys(board) and not run_out.is_empty() { (@failed, @paused) = ([], []) }
  expect board.search.repairs == @diagnosis(board)
  self = Model {
    failed: @failed,
    barred: @barred,
    died_with: @died_with,
    paused: @paused,
    is_bypassing: @is_bypassing and not dead_keys(board).is_empty(),
  }
}

fn Model.work(edit self, edit board: Build) {
  match board.next() {
    :fit(part, key) if part is :socket | :switch => {
      expect board.working.has(key) and not @opened.has(key)
      @refitted.push((part, key))
    }
    :remove(_, key) => @opened.push(key)
    :repair(fault) => {
      @failed.push(fault)
      @repaired.push(fault)
    }
    else => {}
  }

  @has_only_cleared = false
  board.advance()
}

fn Model.clear(edit self, edit board: Build, suspect: Fault) {
  before = copy board
  @failed.push(suspect)
  @barred.push(suspect)
  board.clear()
  expect board.stacks == before.stacks and board.working == before.working
  if @has_only_cleared and @run_out(board).is_empty() {
    expect board.search.repairs == @diagnosis(board)
  } else {
    expect board.search.repairs == before.search.repairs[1..]
  }
}

fn Model.choose(edit self, edit board: Build, chosen: [Fault]) {
  before = copy board
  @failed.retain(fault => not chosen.has(fault))
  @barred.retain(fault => not chosen.has(fault))
  @paused.retain(fault => not chosen.has(fault))
  @has_only_cleared = false
  expect board.choose(Cause { faults: chosen })
  expect board.stacks == before.stacks and board.working == before.working
  silenced = chosen.flat_map(fault => keys_of(board, fault))
  staying = before.search.repairs[1..].filter(
    fault => not keys_of(board, fault).all(key => silenced.has(key))
  )
  expect board.search.repairs == chosen + staying
}

test "whatever is pressed, the list and the repairs are the model's, and what's cleared stays so" (
  mishaps: [Mishap; 4],
  presoldered: Presoldered,
  covers: [Part; 3],
  seed: u32,
) {
  set_time_limit(240s)
  var rng = random.new(seed)
  layout = Layout.all[rng.below(Layout.all.size)]
  part = [Part.diode, Part.socket, Part.switch][rng.below(3)]
  var board = journal_up_to(layout, :checkpoint(part), presoldered: presoldered).replay().build
  var model = Model { is_bypassing: presoldered.sockets and part == :diode }

  // No repair helps, but now and then another set of faults takes over.
  var hidden = List<Fault>()
  clearing_odds = 2 + rng.below(7)
  for _ in 0..80 {
    if board.next() is :checkpoint(_) {
      if hidden.is_empty() or rng.below(6) == 0 {
        hidden =
          List.filled_by(8, round => round).flat_map(round => appearing(mishaps, layout, round))
        hidden.retain(_ => rng.below(3) > 0)
      }

      felt = hidden.filter(fault => shows(board, fault, covers))
      model.test_keys(
        edit board,
        layout.positions().filter(key => not felt.any(it => it.silences(key))),
      )
    } else if board.suspect() is some(suspect) {
      expect not board.search.repairs.any(fault => model.barred.has(fault))
      others = model.others(board, suspect)
      expect board.other_causes().map(cause => cause.faults) == others
      match rng.below(10) {
        0 => model.choose(edit board, others[rng.below(others.size)])
        roll if roll <= clearing_odds => model.clear(edit board, suspect)
        else => model.work(edit board)
      }
    } else {
      model.work(edit board)
    }
  }
}

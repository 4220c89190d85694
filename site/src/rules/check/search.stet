// Checks every outfit on the racks, without trying each one. The work is a queue of short jobs, so
// it can be stopped at any point, and a rule that's hard to settle holds up no other.
import ../item { Item }
import ../layers/figure { Step, dress }
import ../layers/rulebook { Rulebook }
import ../outfit { Outfit }
import ../rig { Facing, Part }
import ../wardrobe { Wardrobe }
import ./loop_search { Hunt }
import ./pool { Pool, outfit_of }
import ./swap_search { find_disputes, find_drawings }
import ./tangle { Line, Tangle, line_of, lines_of }
import ./wardrobe_problem { WardrobeProblem, Sample }

type Job = drawings(owner: Size) | disputes(part: Part, asker: Size) | tangle(Facing) | chase(Chase)

// The search for a card that has these lines from this direction. They're one line or a whole loop.
data Chase { lines: List<Line>, facing: Facing, hunt: Hunt }

pub type CheckSearch {
  pool: Pool,
  wardrobe: Wardrobe,
  rulebook: Rulebook,
  jobs: Deque<Job>,
  tangles: Map<Facing, Tangle> = Map(),
  loops: Map<List<Line>, WardrobeProblem> = Map(),
  // The lines that are in a row, with each of that row's directions.
  listed: Set<(Line, Facing)> = Set(),
}

pub fn CheckSearch.new(body: Frozen<Item>, wardrobe: Wardrobe, rulebook: Rulebook) -> CheckSearch {
  pool = Pool(body, wardrobe)
  var jobs = Deque.of(List.filled_by(pool.items.size, owner => Job.drawings(owner)))
  for part in Part.all {
    for asker in 0..pool.askers(part).size { jobs.push_back(:disputes(part, asker)) }
  }

  for facing in Facing.all { jobs.push_back(:tangle(facing)) }
  CheckSearch { pool, wardrobe, rulebook, jobs }
}

pub data Progress { found: List<WardrobeProblem>, is_finished: Bool }

const jobs_at_a_time = 50

// Does a few jobs, and returns the rows that they found. A loop's row comes again when it gains a
// direction. How often this is called, and when, makes no difference to the rows.
pub fn CheckSearch.advance(edit self) -> Progress {
  var found = List<WardrobeProblem>()
  for _ in 0..jobs_at_a_time {
    found = @work_on(@jobs.pop_front() else break)
    if not found.is_empty() { break }
  }

  Progress { found, is_finished: @jobs.is_empty() }
}

fn CheckSearch.work_on(edit self, take job: Job) -> List<WardrobeProblem> {
  match take job {
    :drawings(owner) => return find_drawings(@pool.items[owner], @pool)
    :disputes(part, asker) => return find_disputes(part, asker, @pool)
    :tangle(facing) => {
      tangle = Tangle(@pool, @rulebook, facing)
      for line, strand in tangle.strand_of {
        @jobs.push_back(:chase(Chase { lines: [line], facing, hunt: Hunt([strand]) }))
      }

      @tangles[facing] = tangle
    }
    :chase(chase) => if @pursue(chase) is some(row) { return [row] }
  }

  []
}

fn CheckSearch.pursue(edit self, take chase: Chase) -> WardrobeProblem? {
  if chase.lines is [line] and @listed.has((line, chase.facing)) { return none }
  worn = match chase.hunt.attempt(@tangles[chase.facing]) {
    :found(worn) => worn
    :impossible => return none
    :undecided => {
      @jobs.push_back(:chase(chase))
      return none
    }
  }

  // The lines' own items take the places of those that stood for them.
  stand_ins = worn.map(at => @tangles[chase.facing].items[at])
  owners = chase.lines.filter_map(line => @wardrobe.items.get(try line.owner))
  outfit = outfit_of(stand_ins.filter(item => owners.all(it => it.slot != item.slot)) + owners)
  cards = @cards_in(outfit, chase.facing)
  steps = cards.first_where(card => chase.lines.all(line => card.map(line_of).has(line))) else {
    // Shorter loops can leave a long one with no card, but they never leave a line without one.
    if chase.lines.size > 1 { return none }
    panic("the search found a loop that the figure doesn't have")
  }

  @list(lines_of(steps), outfit, chase.facing)
}

// Gives the loop a row that has this direction, from which the outfit has its card.
fn CheckSearch.list(edit self, lines: [Line], outfit: Outfit, facing: Facing) -> WardrobeProblem {
  is_new = not @loops.has(lines)
  var row = @loops.get(lines) else @row_for(lines, outfit)
  row.facings = Facing.all.filter(it => it == facing or row.facings.has(it))
  for side in row.facings { @listed.extend(lines.map(line => (line, side))) }
  @loops[lines] = row

  // Other items may supply the same loop's layers from the other directions.
  for side in Facing.all {
    if not is_new or row.facings.has(side) { continue }
    strands = lines.filter_map(line => @tangles[side].strand_of.get(line))
    if strands.size == lines.size {
      @jobs.push_front(:chase(Chase { lines, facing: side, hunt: Hunt(strands) }))
    }
  }

  row
}

fn CheckSearch.row_for(self, lines: [Line], take outfit: Outfit) -> WardrobeProblem {
  // The figure has this card from that direction, and loses it if any item comes off.
  spec sample = result.sample
  claim result.fault is :rule_loop(steps)
    and dress(@pool.body, sample.outfit, @wardrobe, @rulebook).stack(sample.facing).loops.has(steps)
  claim every slot, _ in sample.outfit.worn { not @has_card(lines, sample.outfit.without(slot)) }

  while outfit.worn.keys().first_where(slot => @has_card(lines, outfit.without(slot)))
      is some(spare) {
    outfit.take_off(spare)
  }

  cards = Facing.all.filter_map(facing => (facing, try @card_for(lines, outfit, facing)))
  (facing, steps) = cards.first() else panic("only an item that's spare was taken off")
  WardrobeProblem {
    fault: :rule_loop(steps),
    facings: cards.map(card => card.0),
    sample: Sample { outfit, facing },
  }
}

fn CheckSearch.has_card(self, lines: [Line], outfit: Outfit) -> Bool {
  Facing.all.any(facing => @card_for(lines, outfit, facing) is not none)
}

fn CheckSearch.card_for(self, lines: [Line], outfit: Outfit, facing: Facing) -> List<Step>? {
  @cards_in(outfit, facing).first_where(steps => lines_of(steps) == lines)
}

// The figure has the last word on which loops there are, and how they're told.
fn CheckSearch.cards_in(self, outfit: Outfit, facing: Facing) -> List<List<Step>> {
  dress(@pool.body, outfit, @wardrobe, @rulebook).stack(facing).loops
}

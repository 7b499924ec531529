// The state of play in the puzzle that's open.
import ./acting/actors { beats, last_cue }
import ./address
import ./playback
import ./rules/plan { Plan }
import ./rules/puzzle { Card, Errand, Role }
import ./rules/seeding { PuzzleId, last_village }
import ./rules/village { Landmark, Leg }
import ./rules/work { Work }
import ./saves

pub type Phase = planning | walking | lost | arrived

// What one of the travelers made of one gesture.
pub data Turn { role: Role, gesture: Int, leg: Leg }

pub var id: PuzzleId = address.puzzle()
pub var plan = Plan(@id.puzzle())
pub var phase = Phase.planning

// Every row that has been walked to its end on this sheet.
pub var walks: List<List<Card>> = []

// Each traveler's route in the latest walk. playback.stet has how far through it they are.
pub var routes: List<List<Leg>> = @plan.puzzle.routes([])

// The turn that the player is looking into.
pub var studied: Turn? = none

pub live has_story = not @routes[0].is_empty()

pub live turns_done: List<Turn> =
  List.filled_by(playback.cue.legs_done(), turns_at).flat_map(it => it)

pub live can_arrange = @phase is :planning | :lost
pub live is_settling = @phase is :lost | :arrived and settle.running
pub live can_hint = @can_arrange and not @walks.is_empty()
pub live can_cross_out = @can_hint and @plan.has_spare()

// The views may ask either one how many travelers there are.
tested claim @plan.puzzle.party() == @id.party

// The walk that's shown is the rules' own, for the row that's laid out.
tested claim @phase == :planning or @routes == @plan.puzzle.routes(@plan.gestures())

// Nobody is thanked while anyone's in the wrong place, or left lost when all are in the right ones.
tested claim if @phase is :lost | :arrived {
  (@phase == :arrived)
    == (last_turns().map(it => it.leg.end()) == @plan.puzzle.errands().map(it => it.goal.at))
}

// A walk ends on the cue that the paintings draw, and that's tested in every village.
tested claim if @phase is :lost | :arrived { playback.cue == last_cue(@plan.puzzle, @routes) }

pub fn turns_at(gesture: Int) -> List<Turn> {
  List.filled_by(@routes.size, who => Turn {
    role: Role.all[who],
    gesture,
    leg: @routes[who][gesture],
  })
}

pub fn last_turns() -> List<Turn> { turns_at(@routes[0].size - 1) }

pub fn errand_of(role: Role) -> Errand { @plan.puzzle.errands()[Int(role)] }

pub fn goal_of(role: Role) -> Landmark { errand_of(role).goal }

pub fn is_at_goal(turn: Turn) -> Bool { turn.leg.end() == goal_of(turn.role).at }

// A puzzle that has been solved opens on its finished painting, and any other as it was left.
pub fn open(id: PuzzleId) {
  @id = id
  take_fresh_sheet()
  match saves.kept_for(id) {
    :painting(walks) => show_painting(walks)
    :work(work) => resume(work)
    :nothing => {}
  }
}

fn show_painting(walks: [List<Card>]) {
  @walks = walks
  _ = @plan.arrange(walks[walks.size - 1])
  @routes = @plan.puzzle.routes(@plan.gestures())
  playback.skip_to(last_cue(@plan.puzzle, @routes))
  @phase = :arrived
}

fn resume(work: Work) {
  @plan = work.resume(@plan.puzzle) else return
  @walks = work.tries
}

pub fn take_fresh_sheet() {
  @plan = Plan(@id.puzzle())
  @walks = []
  @routes = @plan.puzzle.routes([])
  playback.rewind()
  call_back()
}

// Changing the row calls anyone who's lost back to where they began.
pub fn arrange(cards: [Card]) {
  if not @can_arrange or not @plan.arrange(cards) { return }
  call_back()
  saves.keep_work()
}

fn call_back() {
  @phase = :planning
  @studied = none
}

pub fn study(turn: Turn?) { @studied = turn }

pub fn add(card: Card) { arrange(@plan.cards + [card]) }

pub fn take_back(card: Card) { arrange(@plan.cards.filter(it => it != card)) }

pub fn hint() {
  if not @can_hint { return }
  @plan.take_hint()
  call_back()
  saves.keep_work()
}

pub fn cross_out() {
  if not @can_cross_out { return }
  @plan.cross_out()
  call_back()
  saves.keep_work()
}

// This is what the main button does.
pub fn go_on() {
  if @is_settling { return }
  match @phase {
    :planning => send()
    :walking => playback.hurry()
    :lost => arrange([])
    :arrived => address.push(PuzzleId { ..@id, village: @id.village % last_village + 1 })
  }
}

fn send() {
  if @phase != :planning or @plan.cards.is_empty() { return }
  @routes = @plan.puzzle.routes(@plan.gestures())
  playback.rewind()
  @studied = none
  @phase = :walking

  // If the walk is cut short, this is the row to come back to, whatever another tab has laid out.
  saves.keep_work()
}

// The buttons change their meaning as a walk ends, so they rest until the hurrying has stopped.
pub action settle() {
  restart if running

  await sleep(750ms)
}

task walk {
  run while @phase == :walking

  for beat in beats(@plan.puzzle, @routes) { await playback.perform(beat) }
  settle()
  @walks.push(@plan.cards)
  if @plan.arrives() {
    @phase = :arrived
    @studied = none
    saves.keep_painting()
  } else {
    @phase = :lost
    @studied = last_turns().first_where(it => not is_at_goal(it))
    saves.keep_work()
  }
}

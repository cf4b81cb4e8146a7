// Compares the scheduler with a slow, plain version of the rules, which works each answer out
// afresh. Several turns can be open at once, as they are with several workers.

import random
import ../src/scheduler { ActorId, Limits, Scheduler }

const actor_count = 5

type Who = Int where 0 <= it < actor_count
type Few = Int where 0 <= it <= 4

type Step =
  | post(Who)
  | offer(Who)
  | depend(Who, Who)
  | start_turn
  | do_jobs(Who, Few)
  | end_turn(Who, Few, List<Who>)

type Model {
  backlogs: List<Int> = List.filled(actor_count, 0),
  jobs: List<Int> = List.filled(actor_count, 0),
  peak_jobs: List<Int> = List.filled(actor_count, 0),
  // These are oldest first.
  overloaded: List<Int> = [],
  // Each pair is a holder and the actor that it holds.
  holds: List<(Int, Int)> = [],
  // Each pair is an actor and its helper.
  needs: List<(Int, Int)> = [],
  running: List<Int> = [],
  // For each actor that can start, the step since which that has been so.
  waiting_since: Map<Int, Int> = Map(),
}

fn limits_of(actor: Int) -> Limits { Limits { overloaded_at: actor + 1, recovered_at: actor / 2 } }

fn Model.post(edit self, to: Int) {
  @backlogs[to] += 1
  if @backlogs[to] >= limits_of(to).overloaded_at { _ = @overloaded.push_unique(to) }
}

fn Model.end_turn(edit self, actor: Int, handled: Int, recipients: [Who]) {
  @backlogs[actor] -= handled
  for to in recipients {
    @post(to)
    if @overloaded.has(to) and to != actor { _ = @holds.push_unique((to, actor)) }
    if @overloaded.filter(holder => holder != actor and @holds.has((holder, to))) is [oldest, ..] {
      _ = @holds.push_unique((oldest, actor))
    }
  }

  if @backlogs[actor] <= limits_of(actor).recovered_at {
    @overloaded.retain(other => other != actor)
    @holds.retain(((holder, _)) => holder != actor)
  }

  @running.retain(other => other != actor)
}

fn Model.is_exempt(self, actor: Int) -> Bool {
  var needed = List<Int>()
  for _ in 0..actor_count {
    for (needer, helper) in @needs {
      if @overloaded.has(needer) or needed.has(needer) { _ = needed.push_unique(helper) }
    }
  }

  needed.has(actor)
}

fn Model.is_muted(self, actor: Int) -> Bool {
  @holds.any(((_, held)) => held == actor) and not @overloaded.has(actor) and not @is_exempt(actor)
}

fn Model.may_take_jobs(self, actor: Int) -> Bool {
  not @overloaded.any(other => other == actor or @holds.has((other, actor)))
}

fn Model.can_start(self, actor: Int) -> Bool {
  if @running.has(actor) { return false }
  if @backlogs[actor] > 0 {
    not @is_muted(actor)
  } else {
    @jobs[actor] > 0 and @may_take_jobs(actor)
  }
}

fn Model.note_who_waits(edit self, step_number: Int) {
  for actor in 0..actor_count {
    if @can_start(actor) {
      _ = @waiting_since.get_or_insert(actor, step_number)
    } else {
      _ = @waiting_since.swap_remove(actor)
    }
  }
}

fn Model.muting(self) -> Map<ActorId, List<ActorId>> {
  var muting = Map<ActorId, List<ActorId>>()
  for (holder, held) in @holds.sorted() {
    if @is_muted(held) {
      muting.get_or_insert(ActorId(holder), []).push(ActorId(held))
    }
  }

  muting
}

fn take_step(edit real: Scheduler, edit model: Model, step: Step) {
  match step {
    :post(to) => {
      real.add_message(ActorId(to))
      model.post(to)
    }
    :offer(to) => {
      real.add_jobs(ActorId(to), 1)
      model.jobs[to] += 1
      model.peak_jobs[to] = max(model.peak_jobs[to], model.jobs[to])
    }
    :depend(actor, helper) => {
      real.depend(ActorId(actor), ActorId(helper))
      model.needs.push((actor, helper))
    }
    :start_turn => if real.start_turn() is some(actor) {
      expect model.can_start(Int(actor))
      model.running.push(Int(actor))
    }
    :do_jobs(pick, most) => if not model.running.is_empty() {
      actor = model.running[pick % model.running.size]
      done = min(most, model.jobs[actor])
      real.remove_jobs(ActorId(actor), done)
      model.jobs[actor] -= done
    }
    :end_turn(pick, most, recipients) => if not model.running.is_empty() {
      actor = model.running[pick % model.running.size]
      handled = min(most, model.backlogs[actor])
      real.end_turn(ActorId(actor), handled, recipients.map(to => ActorId(to)))
      model.end_turn(actor, handled, recipients)
      expect_no_burying(real, ActorId(actor), recipients.map(to => ActorId(to)))
    }
  }
}

// Whatever the rules are, a sender that can be muted mustn't go on filling a mailbox that is
// swamped or can't be emptied.
fn expect_no_burying(real: Scheduler, sender: ActorId, recipients: [ActorId]) {
  if recipients.any(to => real.is_overloaded(to) or real.is_muted(to)) {
    expect real.is_muted(sender) or real.is_overloaded(sender) or real.is_exempt(sender)
  }
}

fn expect_agreement(real: Scheduler, model: Model) {
  var trial = copy real, started = List<Int>()
  while trial.start_turn() is some(actor) { started.push(Int(actor)) }
  expect started.sorted() == List.filled_by(actor_count, at => at).filter(at => model.can_start(at))
  expect started.map(actor => model.waiting_since[actor]).is_sorted()

  expect real.muting().entry_list() == model.muting().entry_list()
  expect real.waiting == model.backlogs.sum() and real.waiting_jobs == model.jobs.sum()
  for actor in 0..actor_count {
    id = ActorId(actor)
    expect real.backlog(id) == model.backlogs[actor]
    expect real.jobs(id) == model.jobs[actor] and real.peak_jobs(id) == model.peak_jobs[actor]
    expect real.is_free(id) == model.may_take_jobs(actor)
    expect real.is_overloaded(id) == model.overloaded.has(actor)
    expect real.is_exempt(id) == model.is_exempt(actor)
    expect real.is_muted(id) == model.is_muted(actor)
  }

  // Whatever the rules are, mail and jobs must never be left with nobody who can run.
  expect real.waiting + real.waiting_jobs == 0
    or not started.is_empty()
    or not model.running.is_empty()
}

fn compare(steps: [Step]) {
  var real = Scheduler.new(), model = Model {}
  for actor in 0..actor_count { _ = real.add_actor(limits_of(actor)) }
  for step_number, step in steps {
    take_step(edit real, edit model, step)
    model.note_who_waits(step_number)
    expect_agreement(real, model)
  }
}

test "the scheduler agrees with the plain rules" (steps: List<Step>) { compare(steps) }

fn anyone(edit rng: random.Rng) -> Who { rng.below(actor_count) }

// Generated lists are short, and declare so many helpers that few actors stay muted.
test "it agrees over a long run, in which mailboxes overload and recover many times" (seed: u32) {
  var rng = random.new(seed), steps = List<Step>()
  has_jobs = each(false, true)
  for _ in 0..300 {
    if has_jobs and rng.below(4) == 0 {
      steps.push(
        if rng.below(2) == 0 { :offer(anyone(edit rng)) } else { :do_jobs(anyone(edit rng), 2) }
      )
    }

    steps.push(match rng.below(100) {
      0 => :depend(anyone(edit rng), anyone(edit rng))
      1..=15 => :post(anyone(edit rng))
      16..=60 => :start_turn
      else => {
        recipients: List<Who> = List.filled_by(rng.below(4), _ => anyone(edit rng))
        :end_turn(anyone(edit rng), rng.below(5), recipients)
      }
    })
  }

  compare(steps)
}

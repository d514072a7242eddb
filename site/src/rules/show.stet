// One show from its title to its credits, or one drill, and the answers given along the way.
import ./logbook { ReelName }
import ./marks { Answer, Call, Guess, Verdict }
import ./pace { Pace }
import ./playbill { DrillPlan, Program, reels_per_act }
import ./reels { SpeedReel, TrickReel }

pub type Stage =
  | title
  | pedaling(SpeedReel)
  | comparing(Guess)
  | intermission
  | judging(TrickReel)
  | unmasking(Call)
  | credits
  | drill_end

// The reels are drawn from `number`.
pub type Show {
  pub readonly number: Int,
  pub readonly drill: DrillPlan?,
  pub readonly program: Program,
  pub readonly stage: Stage,
  pub readonly guesses: List<Guess>,
  pub readonly calls: List<Call>,
}
  // A drill has just as many reels as were asked for, and of that kind.
  claim playbill.is_as_asked(@program, @drill)
  // Each reel is answered once, in the program's order.
  claim @guesses.size <= @program.speed_reels().size and @calls.size <= @program.trick_reels().size
  claim every at, guess in @guesses { guess.reel == @program.speed_reels()[at] }
  claim every at, call in @calls { call.reel == @program.trick_reels()[at] }
  // A truth is shown only once its answer is in, and the credits only once they all are.
  claim match @stage {
    :title => @guesses.is_empty() and @calls.is_empty()
    :pedaling(reel) => @program.speed_reels().get(@guesses.size) == reel and @calls.is_empty()
    :comparing(guess) => @guesses.last() == guess and @calls.is_empty()
    :intermission => @drill is none and @guesses.size == reels_per_act and @calls.is_empty()
    :judging(reel) => {
      @guesses.size == @program.speed_reels().size
        and @program.trick_reels().get(@calls.size) == reel
    }
    :unmasking(call) => @guesses.size == @program.speed_reels().size and @calls.last() == call
    :credits => @drill is none and @guesses.size == reels_per_act and @calls.size == reels_per_act
    :drill_end => @drill is some(plan) and @guesses.size + @calls.size == plan.length()
  }

pub fn Show.new(number: Int, drill: DrillPlan? = none) -> Show {
  Show { number, drill, program: Program(number, drill), stage: :title, guesses: [], calls: [] }
}

pub spec fn Show.awaits_answer(self) -> Bool { @stage is :pedaling(_) | :judging(_) }

pub fn Show.allows_drill(self) -> Bool { @stage is :title | :credits | :drill_end }

// Moves to the next stage, unless this one is waiting for an answer or is the last.
pub fn Show.go_on(edit self) {
  claim @number == old @number and @drill == old @drill
  claim @program == old @program and @guesses == old @guesses and @calls == old @calls
  claim (@stage == old @stage) == (old @stage is :pedaling(_) | :judging(_) | :credits | :drill_end)

  if @stage is :pedaling(_) | :judging(_) | :credits | :drill_end { return }
  @stage = if @drill is none { @next_stage_of_show() } else { @next_stage_of_drill() }
}

fn Show.next_stage_of_show(self) -> Stage {
  is_first_act_over = @stage is :comparing(_) and @guesses.size == reels_per_act
  if is_first_act_over { :intermission } else { @next_reel() else :credits }
}

fn Show.next_stage_of_drill(self) -> Stage { @next_reel() else :drill_end }

// The first reel of the program that has yet to be answered, if there is one.
fn Show.next_reel(self) -> Stage? {
  if @program.speed_reels().get(@guesses.size) is some(reel) { return :pedaling(reel) }
  if @program.trick_reels().get(@calls.size) is some(reel) { return :judging(reel) }
  none
}

pub fn Show.guess(edit self, pace: Pace) {
  claim if old @stage is :pedaling(reel) {
    @guesses == old @guesses + [Guess { reel, pace }] and @stage is :comparing(_)
  } else {
    identical(self, old self)
  }

  :pedaling(reel) = @stage else return
  guess = Guess { reel, pace }
  @guesses.push(guess)
  @stage = :comparing(guess)
}

pub fn Show.call(edit self, verdict: Verdict) {
  claim @guesses == old @guesses
  claim if old @stage is :judging(reel) {
    @calls == old @calls + [Call { reel, verdict }] and @stage is :unmasking(_)
  } else {
    identical(self, old self)
  }

  :judging(reel) = @stage else return
  call = Call { reel, verdict }
  @calls.push(call)
  @stage = :unmasking(call)
}

pub fn Show.reel_count(self) -> Int { @program.speed_reels().size + @program.trick_reels().size }

// The reel that's on the screen, counted from 1 through both acts.
pub fn Show.reel_number(self) -> Int? {
  answered = @guesses.size + @calls.size
  match @stage {
    :pedaling(_) | :judging(_) => answered + 1
    :comparing(_) | :unmasking(_) => answered
    :title | :intermission | :credits | :drill_end => none
  }
}

// The answer that's being marked, and the reel that it's for.
pub fn Show.latest_answer(self) -> (ReelName, Answer)? {
  claim (result is not none) == (@stage is :comparing(_) | :unmasking(_))
  claim if result is some((name, answer)) {
    name.drill == @drill?.kind() and name.number == @number and match answer {
      :guess(guess) => @guesses.last() == guess and @program.speed_reels()[name.place] == guess.reel
      :call(call) => {
        @calls.last() == call
          and @program.trick_reels()[name.place - @program.speed_reels().size] == call.reel
      }
    }
  }

  place = @guesses.size + @calls.size - 1
  reel = ReelName { drill: @drill?.kind(), number: @number, place }
  match @stage {
    :comparing(guess) => (reel, :guess(guess))
    :unmasking(call) => (reel, :call(call))
    else => none
  }
}

// The stars for each reel that has been answered.
pub fn Show.stars_by_reel(self) -> List<Int> {
  @guesses.map(guess => guess.stars()) + @calls.map(call => call.stars())
}

pub fn Show.stars(self) -> Int { @stars_by_reel().sum() }

pub fn Show.most_stars(self) -> Int {
  @program.speed_reels().size * marks.stars_per_guess
    + @program.trick_reels().size * marks.stars_per_call
}

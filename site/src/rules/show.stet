// One show from its title to its credits, and the answers given along the way.
import ./marks { Call, Guess, Verdict }
import ./pace { Pace }
import ./playbill { Playbill, reels_per_act }
import ./reels { SpeedReel, TrickReel }

pub const reel_count = 2 * reels_per_act
pub const most_stars = reels_per_act * (marks.stars_per_guess + marks.stars_per_call)

pub type Stage =
  | title
  | pedaling(SpeedReel)
  | comparing(Guess)
  | intermission
  | judging(TrickReel)
  | unmasking(Call)
  | credits

pub type Show {
  pub readonly playbill: Playbill,
  pub readonly stage: Stage,
  pub readonly guesses: List<Guess>,
  pub readonly calls: List<Call>,
}
  // Each reel is answered once, in the playbill's order.
  claim @guesses.size <= reels_per_act and @calls.size <= reels_per_act
  claim every at, guess in @guesses { guess.reel == @playbill.first_act.reels[at] }
  claim every at, call in @calls { call.reel == @playbill.second_act.reels[at] }
  // A truth is shown only once its answer is in, and the credits only once they all are.
  claim match @stage {
    :title => @guesses.is_empty() and @calls.is_empty()
    :pedaling(reel) => @playbill.first_act.reels.get(@guesses.size) == reel and @calls.is_empty()
    :comparing(guess) => @guesses.last() == guess and @calls.is_empty()
    :intermission => @guesses.size == reels_per_act and @calls.is_empty()
    :judging(reel) => {
      @guesses.size == reels_per_act and @playbill.second_act.reels.get(@calls.size) == reel
    }
    :unmasking(call) => @guesses.size == reels_per_act and @calls.last() == call
    :credits => @guesses.size == reels_per_act and @calls.size == reels_per_act
  }

pub fn Show.new(seed: Int) -> Show {
  Show { playbill: Playbill(seed), stage: :title, guesses: [], calls: [] }
}

pub spec fn Show.awaits_answer(self) -> Bool { @stage is :pedaling(_) | :judging(_) }

// Moves to the next stage, unless this one is waiting for an answer.
pub fn Show.go_on(edit self) {
  claim @playbill == old @playbill and @guesses == old @guesses and @calls == old @calls
  claim (@stage == old @stage) == (old @stage is :pedaling(_) | :judging(_) | :credits)

  match @stage {
    :title | :comparing(_) => {
      next = @playbill.first_act.reels.get(@guesses.size)
      @stage = if next is some(reel) { :pedaling(reel) } else { :intermission }
    }
    :intermission | :unmasking(_) => {
      next = @playbill.second_act.reels.get(@calls.size)
      @stage = if next is some(reel) { :judging(reel) } else { :credits }
    }
    :pedaling(_) | :judging(_) | :credits => return
  }
}

pub fn Show.guess(edit self, pace: Pace) {
  claim if old @stage is :pedaling(reel) {
    @guesses == old @guesses + [Guess { reel, pace }] and @stage is :comparing(_)
  } else {
    identical(self, old self)
  }

  :pedaling(reel) = @stage else return
  guess = Guess { reel, pace }
  @guesses.push(guess)
  @stage = :comparing(guess)
}

pub fn Show.call(edit self, verdict: Verdict) {
  claim @guesses == old @guesses
  claim if old @stage is :judging(reel) {
    @calls == old @calls + [Call { reel, verdict }] and @stage is :unmasking(_)
  } else {
    identical(self, old self)
  }

  :judging(reel) = @stage else return
  call = Call { reel, verdict }
  @calls.push(call)
  @stage = :unmasking(call)
}

// The reel that's on the screen, counted from 1 through both acts.
pub fn Show.reel_number(self) -> Int? {
  answered = @guesses.size + @calls.size
  match @stage {
    :pedaling(_) | :judging(_) => answered + 1
    :comparing(_) | :unmasking(_) => answered
    :title | :intermission | :credits => none
  }
}

// The stars for each reel that has been answered.
pub fn Show.stars_by_reel(self) -> List<Int> {
  @guesses.map(guess => guess.stars()) + @calls.map(call => call.stars())
}

pub fn Show.stars(self) -> Int { @stars_by_reel().sum() }

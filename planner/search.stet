// Searches one course for a policy that spaces the dates better than even wear does.
//
// Three stages share the tries, and the search ends as soon as the dates are far enough apart:
// 1. Staircases of biases, from the shallowest to the steepest.
// 2. Running the units in turn, if step-downs come first. This waits for the staircases, which may
//    reach the gap without using any unit up so early.
// 3. Random variations, each on the biases that have done best lately.

import ./biases { Biases }
import ./groups { Groups }
import ./proposals { Proposer }
import ./site { Site }
import ./trial { Course, Trial }
import ./turns { likely_orders }

// After this many tries that gain nothing, the search has probably met a dead end.
const patience = 250

type Search {
  course: read Course,
  groups: read Groups,
  even: read Trial,
  proposer: Proposer,
  tries: Int,
  tries_made: Int = 0,
  best: Trial,
  // What the next variation builds on. It may not be the best, since running in turn has no biases
  // to vary, and the search may have begun again.
  current: Trial,
  current_biases: Biases,
  // How many tries had been made when `current` last got better, or began again.
  last_gain: Int = 0,
}

// Returns the best trial that it finds, which may be the even one.
pub fn best_trial(course: Course, groups: Groups, even: Trial) -> Trial {
  var search = Search {
    course,
    groups,
    even,
    proposer: Proposer.new(course, even.first),
    tries: course.stagger.tries else default_tries(course.start.site),
    best: even,
    current: even,
    current_biases: no_biases(course),
  }

  search.try_staircases()
  if course.stagger.first is :step_downs { search.try_turns() }
  search.try_variations()
  search.best
}

// A small site's trials are cheap, and it needs more of them, since it may have few good answers.
fn default_tries(site: Site) -> Int {
  pairs = site.fits.size * site.rates.size
  (100_000 / max(pairs, 1)).clamp(200, 2000)
}

fn no_biases(course: Course) -> Biases {
  Biases.new(List.filled(course.start.state.lives.size, i128(0)), 0)
}

fn Search.is_over(self) -> Bool {
  // The second dates can't be kept apart if the new units alone have more than one a period.
  is_crowded = @best.second.expiries.size - @course.start.state.lives.size > @course.horizon
  @tries_made >= @tries or (@best.first.is_apart() and (@best.second.is_apart() or is_crowded))
}

fn Search.try_staircases(edit self) {
  for step in @proposer.staircase_steps() {
    if @is_over() { return }
    @try_biases(@proposer.staircase(step))
  }
}

fn Search.try_turns(edit self) {
  (site, state) = (@course.start.site, @course.start.state)
  for order in likely_orders(site, state, @course.measure(), @groups.duties(site)) {
    if @is_over() { return }
    @record(@course.run(:in_turn(order), @current))
  }
}

fn Search.try_variations(edit self) {
  for _ in @tries_made..@tries {
    if @is_over() { return }
    if @is_at_dead_end() { @begin_again() }
    @try_biases(@next_variation())
  }
}

// It's units that share no positions that leave the search many dead ends.
fn Search.is_at_dead_end(self) -> Bool {
  @groups.all.size > 1 and @tries_made - @last_gain > patience
}

fn Search.begin_again(edit self) {
  @current = @even
  @current_biases = no_biases(@course)
  @last_gain = @tries_made
}

// A variation moves a unit with all its later generations, and a nudge moves it alone. So with
// buying, the first quarter of the tries settles the overall spacing. The rest are nudges, which
// need the larger share because each mends only a few of the gaps that are left.
fn Search.next_variation(edit self) -> Biases {
  may_buy = @course.start.buyer.may_buy()
  narrow = if @current.first.is_apart() { @current.second } else { @current.first }
  if may_buy and @tries_made > @tries / 4 {
    @proposer.nudged(@current_biases, narrow)
  } else {
    @proposer.varied(@current_biases, narrow, may_buy)
  }
}

fn Search.try_biases(edit self, take biases: Biases) {
  tried = @course.run(:biased(biases), @current)
  if not @current.is_no_worse(tried) { @last_gain = @tries_made }
  @record(tried)
  if tried.is_no_worse(@current) {
    @current = tried
    @current_biases = biases
  }
}

// Counts a try, and keeps it if it's the best so far.
fn Search.record(edit self, tried: Trial) {
  @tries_made += 1
  if tried.score() > @best.score() { @best = tried }
}

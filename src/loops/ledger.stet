// Keeps a faster way from being slower than the interpreter.
//
// A batch works out every side of every branch, and every lane after the one that leaves the loop.
// So each plan has an account, which earns the time that the interpreter would have taken over the
// passes that it runs, and pays for the time that it takes. A batch is only run if the account can
// afford it. A plan that has got into debt rests, until the interpreter has run for several times
// as long as was lost.

import ../tuning { Tuning }
import ./columns { Bank, Program, Starts, View }
import ./prices { Price }
import ./transfer { LaneCount, lanes }

// What a pass earns. A plan whose paths differ much has a survey, which says so for each pass.
pub data Worth { least: Int, survey: Survey? = none }

// It only works out the conditions that choose among the paths.
pub data Survey { program: Program, column: u32, price: Price }

// The estimates are rough, so a plan gets the benefit of the doubt.
pub fn worth_of(interpreter_time: Int) -> Int { interpreter_time + interpreter_time / 4 }

// A rest is this many times as long as what was lost.
const rest_ratio = 8

// A survey that's costly itself is only made of a sample. Its answer then stands for the batches
// that follow, until those have cost this many times as much.
const sample_ratio = 16

// An instance, and the number of one of its loops.
pub type LoopId = (u32, u32)

data Account {
  balance: Int = 0,
  rests_until: Int = 0,
  // The passes that it has bought since it last couldn't afford a batch.
  streak: Int = 0,
  // What a pass earned in the latest survey, and how many more are taken to earn the same.
  sampled_worth: Int = 0,
  trusted: Int = 0,
}

pub type Ledger {
  tuning: Tuning,
  accounts: Map<LoopId, Account> = Map(),
  // Roughly the least time that the interpreter can have run for.
  pub readonly clock: Int = 0,
  // When the latest rest ends. They come one after another, so no time makes up for two losses.
  booked_until: Int = 0,
  pub readonly bank: Bank = Bank {},
  run: Run = Run {},
}

// The run of passes that's in progress.
data Run {
  account: Account = Account {},
  // This is only charged at the run's end, since stopping wouldn't get it back.
  setup: Int = 0,
  is_survey_set_up: Bool = false,
  // The bank has the worth of this many of the latest batch's passes, and each other earns `rate`.
  surveyed: LaneCount = 0,
  rate: Int = 0,
}

pub fn Ledger.new(tuning: Tuning) -> Ledger { Ledger { tuning } }

// Gives a loop a new account in place of any that it had, and returns its number.
pub fn Ledger.open(edit self, id: LoopId, credit: Int) -> Size {
  number = @accounts.position_or_insert(id, Account {})
  @accounts.value_at(number) = Account { balance: @tuning.first_credit + credit }
  number
}

pub fn Ledger.grow_for(edit self, worth: Worth) {
  if worth.survey is some(survey) { @bank.grow_for(survey.program) }
}

pub fn Ledger.grow_like(edit self, other: Ledger) {
  @bank.grow_like(other.bank)
  for number in @accounts.size..other.accounts.size {
    @accounts[other.accounts.key_at(number)] = Account {
      balance: other.accounts.value_at(number).balance,
    }
  }
}

pub inline fn Ledger.pass_time(edit self, time: Int) { @clock += time }

pub inline fn Ledger.is_resting(self, account: Size) -> Bool {
  @clock < @accounts.value_at(account).rests_until
}

pub inline fn Ledger.begin_run(edit self, account: Size) {
  @run = Run { account: @accounts.value_at(account) }
}

pub inline fn Ledger.end_run(edit self, account: Size) {
  balance = @run.account.balance - @run.setup
  edit own = @accounts.value_at(account)
  own = @run.account

  // What was saved long ago mustn't pay for much once the data has changed.
  own.balance = balance.clamp(0, 2 * @tuning.reserve)
  if balance < 0 {
    @booked_until = max(@booked_until, @clock) - balance * rest_ratio
    own.rests_until = @booked_until
  }
}

pub inline fn Ledger.pay_for_setup(edit self, time: Int) { @run.setup += time }

// For work that's already done. `time` is negative if it was a loss.
pub inline fn Ledger.earn(edit self, time: Int) { @run.account.balance += time }

// Where a run of passes starts.
pub data Outset { registers: [Int], words: [Int], starts: read Starts }

// Settles for a batch of `count` passes, from `pass` on, unless that would leave a debt. They're
// taken to earn the least that they could, unless that would eat into the reserve.
pub inline fn Ledger.buy_batch(
  edit self,
  worth: Worth,
  cost: Int,
  outset: Outset,
  pass: Int,
  count: LaneCount,
) -> Bool {
  (@run.surveyed, @run.rate) = (0, worth.least)
  risk = cost - worth.least * count
  if risk > 0 and @run.account.balance - risk < @tuning.reserve and worth.survey is some(survey) {
    if @run.account.trusted > 0 {
      @run.rate = @run.account.sampled_worth
    } else {
      @survey(survey, cost, outset, pass, count)
    }
  }

  balance = @run.account.balance + @earnings(worth, count) - cost
  edit account = @run.account
  if balance < 0 {
    (account.streak, account.trusted) = (0, 0)
    return false
  }

  account.balance = balance
  account.streak += count
  account.trusted -= count
  true
}

// Settles for up to `wanted` full batches in a row, and returns how many.
pub fn Ledger.buy_batches(
  edit self,
  worth: Worth,
  cost: Int,
  outset: Outset,
  pass: Int,
  wanted: Int,
) -> Int {
  if worth.least * lanes >= cost {
    @run.account.balance += wanted * (worth.least * lanes - cost)
    return wanted
  }

  for bought in 0..wanted {
    if not @buy_batch(worth, cost, outset, pass + bought * lanes, lanes) { return bought }
  }

  wanted
}

// Only `done` of the latest batch's passes turned out to be of use.
pub inline fn Ledger.cut_batch(edit self, worth: Worth, count: LaneCount, done: LaneCount) {
  @run.account.balance -= @earnings(worth, count) - @earnings(worth, done)
}

fn Ledger.survey(
  edit self,
  survey: Survey,
  cost: Int,
  outset: Outset,
  pass: Int,
  count: LaneCount,
) {
  Outset { registers, words, starts } = outset
  if not @run.is_survey_set_up {
    _ = @bank.compute(survey.program.setup, View { before: words }, registers, starts, 0, lanes)
    @run.is_survey_set_up = true
    @run.setup += survey.price.setup
  }

  @run.surveyed =
    @bank.compute(survey.program.steps, View { before: words }, [], starts, pass, count)

  // Two things bound how many passes the sample is trusted for. It needn't be more than it takes to
  // repay the survey. And a young streak trusts it for fewer, since it may have begun in a short
  // cluster. The few extra surveys are then part of its setup.
  price = survey.price.for_batch(count)
  edit account = @run.account
  passes_to_repay = price * sample_ratio / cost * count
  passes_for_streak = count + account.streak / 2
  account.sampled_worth = @bank.words[survey.column][..@run.surveyed].sum() / count
  account.trusted = min(passes_to_repay, passes_for_streak)
  if passes_for_streak < passes_to_repay { @run.setup += price } else { account.balance -= price }
}

// What the first `count` passes of the latest batch earn.
inline fn Ledger.earnings(self, worth: Worth, count: LaneCount) -> Int {
  known = min(count, @run.surveyed)
  rest = @run.rate * (count - known)
  if known > 0 and worth.survey is some(survey) {
    rest + @bank.words[survey.column][..known].sum()
  } else {
    rest
  }
}

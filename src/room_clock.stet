// The clock on each phase of a room's voyage, which limits how long people keep each other waiting.
part of room

type Countdown = running(until: MonotonicTime) | stopped(left: Duration)

// The clock on the phase that follows `phases_ended` others.
data Timer { phases_ended: Size, countdown: Countdown }

// Someone who plays alone keeps nobody waiting, so the clock stops until they have company.
// Everyone is told when it starts. If it runs on, only a member who's `returning` is told.
fn Room.set_clock(edit self, returning: SessionId? = none) {
  claim @is_on_the_clock()

  phases_ended = @voyage?.phases_ended else return
  was: Countdown = if @timer is some(timer) and timer.phases_ended == phases_ended {
    timer.countdown
  } else {
    :stopped(@house_rules.phase_time)
  }

  now = Clock.monotonic()
  has_company = @members.count(member => member.session is not none) >= 2
  left = match was {
    :running(until) => max(until - now, 0s)
    :stopped(remaining) => remaining
  }

  countdown: Countdown = if not has_company {
    :stopped(left)
  } else if was is :stopped(_) {
    @tell_everyone(clock_notice(left))
    :running(now + left)
  } else {
    if returning is some(session) { @tell(session, clock_notice(left)) }
    was
  }

  @timer = Timer { phases_ended, countdown }
}

fn clock_notice(left: Duration) -> Text { "> ({left.round_up(1s)} on the clock)\n" }

pub fn Room.is_overdue(self, now: MonotonicTime) -> Bool {
  @timer?.countdown is some(:running(until)) and until <= now
}

// Returns when the clock runs out, if it's running and this member has been keeping to it.
pub fn Room.deadline_if_punctual(self, session: SessionId) -> MonotonicTime? {
  :running(until) = try @timer?.countdown else return none
  if (try @voyage).is_late[@id_of(session)] { none } else { until }
}

pub fn Room.call_time(edit self) {
  edit under_way = @voyage else panic("only a voyage has a deadline")
  under_way.call_time()
  @follow_voyage()
  @set_clock()
}

// A voyage's present phase has a clock, which runs exactly while two or more people are connected.
spec fn Room.is_on_the_clock(self) -> Bool {
  under_way = @voyage else return @timer is none
  @timer is some(timer)
    and timer.phases_ended == under_way.phases_ended
    and (timer.countdown is :running(_))
      == (@members.count(member => member.session is not none) >= 2)
}

// A new phase gets the house's phase time.
spec fn Room.gives_a_new_phase_its_time(self, before: Room) -> Bool {
  @house_rules == before.house_rules
    and if @timer is some(timer) and before.timer?.phases_ended != timer.phases_ended {
      any Clock.monotonic returned now { timer.countdown.is_set_to(@house_rules.phase_time, now) }
    }
}

// Within a phase, the clock may stop or start, but that never changes the time that's left.
spec fn Room.keeps_the_time_left(self, before: Room) -> Bool {
  if before.timer is some(was)
      and @timer is some(timer)
      and was.phases_ended == timer.phases_ended {
    timer == was
      or any Clock.monotonic returned now {
        timer.countdown.is_set_to(was.countdown.time_left(now), now)
      }
  }
}

spec fn Countdown.time_left(self, now: MonotonicTime) -> Duration {
  match self {
    :running(until) => if until > now { until - now } else { 0s }
    :stopped(left) => left
  }
}

spec fn Countdown.is_set_to(self, left: Duration, now: MonotonicTime) -> Bool {
  self == :running(now + left) or self == :stopped(left)
}

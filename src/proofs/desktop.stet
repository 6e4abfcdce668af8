// Why every run passes the audit: between steps, the desktop's state agrees with the books.
part of desktop

spec fn Desktop.books(self) -> Books { audit(@policy, @events, @responses) }

// The audit has found nothing so far, and the desktop knows what the books do.
spec fn Desktop.agrees_with(self, books: Books) -> Bool {
  books.is_true
    and (books.keeps_promises or @older is not none)
    and books.events_begun == @events.size
    and (@responses.last() is none or @responses[@responses.size - 1].events_begun <= @events.size)
    and books.now <= @now
    and books.awake_since == @awake_since
    and books.frozen_until == @frozen_until
    and books.coming.warning?.since == @warning?.since
    and books.coming.warning?.deadline == @warning?.deadline
    and (books.coming.warning is not none) == (@action is :warn(_))
    and books.restarts == @restarts
    and books.match_register(@register.pending)
    and @agrees_on_builds(books.awake_until(@now).coming)
    and (@older is not none
      or @heeds_snooze(books)
        and @can_warn_in_time(books)
        and books.allows_minutes_until(@policy, @now))
}

// The desktop times its builds by a clock, and the books count them down.
spec fn Desktop.agrees_on_builds(self, current: ComingRestart) -> Bool {
  current.is_holding == (@action is :hold(_))
    and current.minutes_held == @minutes_held
    and current.build_left == @builds.minutes_left()
    and current.held_build_left == @builds.held_minutes_left()
}

// A warning that a snooze covers is one that was snoozed just now, and is about to be taken down.
spec fn Desktop.heeds_snooze(self, books: Books) -> Bool {
  if @warning?.since is some(since) and books.is_snoozed(@policy, since)
      or books.has_warned_too_soon(@policy) {
    books.is_snoozed(@policy, @now)
  }
}

// The warning that's up, or else one that began now, would end in time.
spec fn Desktop.can_warn_in_time(self, books: Books) -> Bool {
  start = max(@warning?.since else @now, @awake_since)
  (books.coming.restart_by is none) == (books.coming.deadline is none)
    and (books.coming.restart_by else 0) >= (books.coming.deadline else 0)
    and (@warning?.since else @now) <= @now
    and books.is_in_time(@policy, start + @policy.warning)
}

// Something may have changed since the scheduler was last consulted.
spec fn Desktop.is_ready(self) -> Bool { @agrees_with(@books()) and @books().request is none }

// The scheduler's latest answer still stands.
spec fn Desktop.is_settled(self) -> Bool {
  @is_ready() and @action is not :restart and (@older is not none or @follows_decision(@books()))
}

// The replacement isn't warning in a snooze or over a protected build, and is in time for as long
// as its action stands. It has a reason for all of that delay.
spec fn Desktop.follows_decision(self, books: Books) -> Bool {
  (@action is :idle) == not @register.pending.any(update => update.is_installed)
    and not (@warning?.since is some(since) and books.is_snoozed(@policy, since))
    and not books.has_warned_too_soon(@policy)
    and (if @action is :wait(until) { books.is_in_time(@policy, until + @policy.warning) })
    and (if @action is :warn(until) { books.is_in_time(@policy, until) })
    and (if @action is :wait(until) | :warn(until) {
      @now < until and books.allows_delay_until(@policy, until)
    })
    and (if @action is :warn(_) { not books.protects_build(@policy) })
    and (if @action is :hold(until) {
      books.allows_hold(@policy, until) and @now < until and @builds.is_running()
    })
}

// No event has begun since `earlier`.
spec fn Desktop.is_same_event(self, earlier: Desktop) -> Bool {
  @events == earlier.events and @books().next_event_at == earlier.books().next_event_at
}

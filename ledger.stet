// Counts the oil that's burned, charges it to the accounts, and takes it from the tank.

import ./settings { Settings, hirer_count, largest_tank }

pub data HirerAccount { hirer: Int, litres: F64 }

// Where the oil has gone, in litres.
pub data Statement {
  // Each room's frost account, in order.
  frost: List<F64>,

  // Each hirer who has used any oil, in order of number.
  hirers: List<HirerAccount>,

  // What's estimated to be in the tank, or none if that's unknown.
  level: F64?,
}

// A figure is bad if it's negative or not finite, and a hirer if it isn't from 0 to 9,999.
pub type BadAccounts = wrong_room_count | bad_figure | bad_hirer | repeated_hirer

pub type BadLevel = out_of_range

// How much oil is left.
pub type Oil =
  // The level hasn't been set, or has been made unknown.
  | unknown
  | enough
  // It's at or below the order level.
  | to_be_ordered
  // It's at or below the reserve, so every room gets frost protection alone.
  | on_reserve

// Who pays for one room's share of the oil. It's `nobody` if the room isn't being heated.
pub type Payer = nobody | frost | hirer(Int)

// Oil is counted in ticks of the burner's time, and only turned into litres when it's read, since
// adding up floats would drift. A tick is so short that what's lost in sharing out each stretch
// never shows, even with a report every microsecond.
const ticks_per_micro = 1 << 62

// A figure in litres, and what's been counted since it was set.
data Tally { opening: F64 = 0.0, ticks: i128 = 0 }

pub type Ledger {
  pub readonly litres_per_hour: F64,

  // There's an account for each room, and one for every number that a hirer can have.
  frost: List<Tally>,
  hirers: List<Tally>,
  tank: Tally? = none,

  // When the stretch that's under way began, and who pays for each room's share of it.
  pub readonly counted_to: Duration? = none,
  pub readonly payers: List<Payer>,
}
  claim 0.0 <= @litres_per_hour <= 100.0
  claim @frost.size == @payers.size and @hirers.size == 10_000
  claim every payer in @payers { payer.is_sound() }
  claim every account in @frost { account.is_sound(@counted_to) }
  claim every account in @hirers { account.is_sound(@counted_to) }
  claim if @tank is some(tank) { tank.is_sound(@counted_to) and tank.opening <= 100_000.0 }

pub spec fn Payer.is_sound(self) -> Bool {
  if self is :hirer(hirer) { 0 <= hirer <= 9_999 }
}

// It has no more ticks than if the boiler had fired since the earliest uptime that there can be.
spec fn Tally.is_sound(self, counted_to: Duration?) -> Bool {
  micros = if counted_to is some(time) { time.micros() + (1 << 60) } else { 0 }
  @opening >= 0.0 and 0 <= @ticks <= micros * ticks_per_micro
}

spec fn Tally.has_gained(self, before: Tally, ticks: Int) -> Bool {
  identical(@opening, before.opening) and @ticks == before.ticks + ticks
}

// The number of rooms that are being heated in the stretch that's under way.
pub spec fn Ledger.sharers(self) -> Int { @payers.count(payer => payer is not :nobody) }

// The ticks from the last report until `uptime`.
pub spec fn Ledger.stretch(self, uptime: Duration) -> Int {
  (uptime.micros() - (@counted_to else uptime).micros()) * (1 << 62)
}

pub spec fn Ledger.share(self, uptime: Duration) -> Int {
  if @sharers() <= 0 { 0 } else { @stretch(uptime) / @sharers() }
}

// Each account has gained one share for each room that it was paying for, and nothing else.
pub spec fn Ledger.has_shared_out(self, before: Ledger, uptime: Duration) -> Bool {
  share = before.share(uptime)
  @frost.size == before.frost.size
    and (every room, account in @frost {
      account.has_gained(before.frost[room], if before.payers[room] is :frost { share } else { 0 })
    })
    and every hirer, account in @hirers {
      account.has_gained(before.hirers[hirer], share * before.payers.count_of(:hirer(hirer)))
    }
}

// The ticks in all the accounts together.
pub spec fn Ledger.charged(self) -> Int {
  @frost.sum(account => account.ticks) + @hirers.sum(account => account.ticks)
}

// Just this many ticks have been taken from the tank, unless its level is unknown and stays so.
pub spec fn Ledger.has_drawn(self, before: Ledger, ticks: Int) -> Bool {
  was = before.tank else return @tank is none
  @tank is some(tank) and tank.has_gained(was, ticks)
}

// Its accounts hold just these figures, and any hirer who isn't listed has nothing.
pub spec fn Ledger.has_accounts(self, frost: [F64], hirers: [HirerAccount]) -> Bool {
  frost.size == @frost.size
    and (every room, account in @frost { account.total(@litres_per_hour) == frost[room] })
    and (every given in hirers {
      0 <= given.hirer <= 9_999 and @hirers[given.hirer].total(@litres_per_hour) == given.litres
    })
    and every hirer, account in @hirers {
      account.total(@litres_per_hour) == 0.0 or any given in hirers { given.hirer == hirer }
    }
}

pub spec fn Ledger.has_figures_of(self, before: Ledger) -> Bool {
  @level() == before.level()
    and @frost.size == before.frost.size
    and (every room, account in @frost {
      account.total(@litres_per_hour) == before.frost[room].total(before.litres_per_hour)
    })
    and every hirer, account in @hirers {
      account.total(@litres_per_hour) == before.hirers[hirer].total(before.litres_per_hour)
    }
}

pub spec fn Ledger.differs_only_in_accounts(self, before: Ledger) -> Bool {
  identical(self, Ledger { ..before, frost: @frost, hirers: @hirers })
}

pub spec fn Ledger.differs_only_in_level(self, before: Ledger) -> Bool {
  identical(self, Ledger { ..before, tank: @tank })
}

pub spec fn Ledger.differs_only_in_payers(self, before: Ledger) -> Bool {
  identical(self, Ledger { ..before, payers: @payers })
}

pub spec fn are_sound_accounts(frost: [F64], hirers: [HirerAccount], room_count: Int) -> Bool {
  frost.size == room_count
    and (every litres in frost { litres >= 0.0 and litres.is_finite() })
    and every index, given in hirers {
      given.litres >= 0.0
        and given.litres.is_finite()
        and 0 <= given.hirer <= 9_999
        and every earlier in 0..index { hirers[earlier].hirer != given.hirer }
    }
}

// Each of them has used some oil, and they're in order of number.
pub spec fn are_listed_in_order(hirers: [HirerAccount]) -> Bool {
  every index, account in hirers {
    account.litres > 0.0 and every earlier in 0..index { hirers[earlier].hirer < account.hirer }
  }
}

pub fn Ledger.new(litres_per_hour: F64, room_count: Size) -> Ledger {
  proved require 0.0 <= litres_per_hour <= 100.0

  Ledger {
    litres_per_hour,
    frost: List.filled(room_count, Tally {}),
    hirers: List.filled(hirer_count, Tally {}),
    payers: List.filled(room_count, Payer.nobody),
  }
}

pub fn Ledger.set_accounts(edit self, frost: [F64], hirers: [HirerAccount]) fails BadAccounts {
  claim succeeds == are_sound_accounts(frost, hirers, @payers.size)
  claim if succeeds { @has_accounts(frost, hirers) } else { identical(self, old self) }

  if frost.size != @frost.size { fail :wrong_room_count }
  if not frost.all(is_figure) { fail :bad_figure }

  var accounts = List.filled(hirer_count, Tally {}), is_listed = List.filled(hirer_count, false)
  for index, given in hirers {
    invariant every done in 0..index {
      is_listed[hirers[done].hirer] and accounts[hirers[done].hirer].opening == hirers[done].litres
    }

    invariant every hirer, account in accounts {
      account.ticks == 0
        and account.opening >= 0.0
        and if is_listed[hirer] {
          any done in 0..index { hirers[done].hirer == hirer }
        } else {
          account.opening == 0.0
        }
    }

    if not is_figure(given.litres) { fail :bad_figure }
    if not 0 <= given.hirer < hirer_count { fail :bad_hirer }
    if is_listed[given.hirer] { fail :repeated_hirer }
    is_listed[given.hirer] = true
    accounts[given.hirer] = Tally { opening: given.litres }
  }

  @frost = frost.map(litres => Tally { opening: litres })
  @hirers = accounts
}

fn is_figure(litres: F64) -> Bool { litres >= 0.0 and litres.is_finite() }

pub fn Ledger.set_level(edit self, level: F64?) fails BadLevel {
  if level is some(litres) and not 0.0 <= litres <= largest_tank { fail :out_of_range }
  @tank = level.map(litres => Tally { opening: litres })
}

// Charges the oil that's been burned since the last report.
pub fn Ledger.count(edit self, uptime: Duration) {
  proved require if @counted_to is some(before) { before <= uptime }
  claim @counted_to == uptime and @has_shared_out(old self, uptime)
  claim @has_drawn(old self, @charged() - (old self).charged())
  claim @charged() - (old self).charged() == (old self).share(uptime) * @sharers()
  claim if @sharers() > 0 {
    0 <= (old self).stretch(uptime) - (@charged() - (old self).charged()) < @sharers()
  }

  since = @counted_to else uptime
  @counted_to = uptime
  sharers = @payers.count(payer => payer is not :nobody)
  if sharers == 0 { return }

  share = i128(uptime.micros() - since.micros()) * ticks_per_micro / sharers
  if edit @tank is some(tank) { tank.ticks += share * sharers }
  for room, payer in @payers {
    invariant every index, account in @frost {
      account.has_gained(
        (old @frost)[index],
        if index < room and @payers[index] is :frost { share } else { 0 },
      )
    }

    invariant every hirer, account in @hirers {
      account.has_gained((old @hirers)[hirer], share * @payers[..room].count_of(:hirer(hirer)))
    }

    invariant @frost.sum(account => account.ticks) + @hirers.sum(account => account.ticks)
      == (old self).charged() + share * @payers[..room].count(each => each is not :nobody)

    match payer {
      :nobody => {}
      :frost => @frost[room].ticks += share
      :hirer(hirer) => @hirers[hirer].ticks += share
    }
  }
}

// Says who pays for each room from now until the next report.
pub fn Ledger.set_payers(edit self, take payers: List<Payer>) {
  proved require payers.size == @payers.size and every payer in payers { payer.is_sound() }

  @payers = payers
}

// Takes a room out of the stretch that's beginning, if a hirer would have paid for it.
pub fn Ledger.release_hirer(edit self, room: Size) {
  proved require room < @payers.size

  if @payers[room] is :hirer(_) { @payers[room] = :nobody }
}

// Forgets the stretch that's under way, and carries the figures forward as a daemon that restarts
// would. So the ticks never cover more than one run of the clock, and can't overflow.
pub fn Ledger.restart(edit self) {
  claim @has_figures_of(old self)

  @tank = @level().map(litres => Tally { opening: litres })
  @frost = @frost.map(account => Tally { opening: account.total(@litres_per_hour) })
  @hirers = @hirers.map(account => Tally { opening: account.total(@litres_per_hour) })
  @counted_to = none
  @payers = List.filled(@payers.size, Payer.nobody)
}

pub fn Ledger.statement(self) -> Statement {
  claim @has_accounts(result.frost, result.hirers) and are_listed_in_order(result.hirers)

  var hirers = List<HirerAccount>()
  for hirer, account in @hirers {
    invariant every listed in hirers {
      0 <= listed.hirer < hirer and @hirers[listed.hirer].total(@litres_per_hour) == listed.litres
    }

    invariant every done in 0..hirer {
      @hirers[done].total(@litres_per_hour) == 0.0 or any listed in hirers { listed.hirer == done }
    }

    litres = account.total(@litres_per_hour)
    if litres > 0.0 { hirers.push(HirerAccount { hirer, litres }) }
  }

  frost = @frost.map(account => account.total(@litres_per_hour))
  Statement { frost, hirers, level: @level() }
}

pub fn Ledger.oil(self, settings: Settings) -> Oil {
  level = @level() else return :unknown
  if level <= settings.reserve { return :on_reserve }
  if level <= settings.order_level { :to_be_ordered } else { :enough }
}

pub fn Ledger.level(self) -> F64? {
  claim if result is some(litres) { 0.0 <= litres <= 100_000.0 }

  tank = try @tank
  max(tank.opening - tank.burned(@litres_per_hour), 0.0)
}

spec fn Tally.can_be_read(self, litres_per_hour: F64) -> Bool {
  0.0 <= litres_per_hour <= 100.0 and 0 <= @ticks <= (1 << 61) * ticks_per_micro
}

fn Tally.total(self, litres_per_hour: F64) -> F64 {
  proved require @can_be_read(litres_per_hour)
  claim if @opening >= 0.0 {
    result >= 0.0 and if @ticks == 0 { result == @opening }
  }

  @opening + @burned(litres_per_hour)
}

fn Tally.burned(self, litres_per_hour: F64) -> F64 {
  proved require @can_be_read(litres_per_hour)
  claim 0.0 <= result <= 1e12 and if @ticks == 0 { result == 0.0 }

  // The prover can follow an Int into a float, but not an i128.
  (whole, part) = (Int(@ticks / ticks_per_micro), Int(@ticks % ticks_per_micro))
  micros = F64(whole) + F64(part) / F64(ticks_per_micro)
  litres_per_hour * micros / 3_600_000_000.0
}
